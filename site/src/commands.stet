// The game's commands, as keys and as buttons, and the help that explains it.
import icons { Icon }
import widgets/dialog
import widgets/shortcuts { Command }
import ./game
import ./sound

type Action = pause | start_over | toggle_sound | show_help

live commands = [
  Command { id: Action.pause, label: "Pause", keys: "p" },
  Command { id: Action.start_over, label: "Start over", keys: "backspace" },
  Command { id: Action.toggle_sound, label: "Sound on or off", keys: "m" },
  Command { id: Action.show_help, label: "How to play", keys: "?" },
]

var listener = shortcuts.Listener()
var shows_help = false

pub fn press_key(event: KeyEvent) {
  action_asked = @listener.press(event, @commands) else return
  match action_asked {
    :pause => game.pause()
    :start_over => game.start_over()
    :toggle_sound => sound.toggle()
    :show_help => show_help()
  }
}

pub fn show_help() {
  game.pause()
  @shows_help = true
}

pub view RaceTools() {
  <Tool label="Pause" on.press={game.pause()}><Icon name={icons.pause}/></Tool>
  <Tool label="Start over" on.press={game.start_over()}><Icon name={icons.undo_2}/></Tool>
  <Tool label={if sound.is_muted { "Unmute" } else { "Mute" }} on.press={sound.toggle()}>
    <Icon name={if sound.is_muted { icons.volume_x } else { icons.volume_2 }}/>
  </Tool>
  <Tool label="All pages" on.press={game.leave()}><Icon name={icons.book_open}/></Tool>
}

view Tool(label: Str, children: view(), on.press) {
  <button class="ghost icon" aria-label={label} data-tip={label} on.click={on.press()}>
    children()
  </button>
}

pub view Help() {
  if @shows_help {
    <dialog.Dialog class="help" aria-label="How to play" on.close={@shows_help = false}>
      <h2>"How to play"</h2>
      <Rules/>
      <button class="primary" autofocus on.click={@shows_help = false}>"Close"</button>
    </dialog.Dialog>
  }
}

view Rules() {
  <div class="rules" tabindex="0">
    <Rule name="Steer.">
      "Click the nib and lead it along the red line with the mouse, a finger or the arrow keys. "
      "It drags if you stray."
    </Rule>
    <Rule name="Twist.">
      "Hold A or D, turn the wheel, or hold a button at the bottom. The nib is thick and thirsty "
      "when it lies across the line, and thin when it lies along it."
    </Rule>
    <Rule name="Gates.">
      "Lay the nib the same way as the gate, which then turns green. A bar wants a thick stroke, "
      "and a slot wants a thin one."
    </Rule>
    <Rule name="Wet ink.">
      "Crossing blue ink makes you skid, and spills up to half a drop. Hairlines dry soonest, so "
      "go into a loop thin. Going back along a wet stem is safe, but cutting across it smears."
    </Rule>
    <Rule name="Wells.">
      "They're spaced by what the trial pen used, and that's the ghost you race. Run dry, and you "
      "go back to the last one."
    </Rule>
    <Rule name="Hand.">
      "Your mark is the percentage of strokes that are true: near the line, and about as wide as "
      "the trial pen's. Keep the nib on the pale edge for that. A kink, from twisting over 20° "
      "between two strokes, costs 2, and a smear costs 3. A hand of 90 wins the Fair seal, and one "
      "under 50 sets no time and wins no Swift. At the finish, you can see the faults."
    </Rule>
    <shortcuts.Sheet commands={@commands}/>
  </div>
}

view Rule(name: Str, children: view()) {
  <p><b>"{name} "</b> children()</p>
}
