// The bars above and below the page during a race.
import icons { Icon }
import ./controls
import ./figures { Ledger, lead_over, ledger_of, seconds, tenths }
import ./game
import ./hand { hand_of }
import ./holds { Control }
import ./ink { drops_per_nib }
import ./lookout { Advice }
import ./pen { Pen }

pub view TopBar(pen: Pen, elapsed: Int, children: view()) {
  live ledger = ledger_of(pen.ink)
  live lead = lead_over(game.course.trial.time_at(pen.at()), elapsed)
  live mark = hand_of(game.course, pen.ink.dabs)?.mark()

  <header class="top-bar">
    <div class="ink">
      <div class="drops" aria-hidden="true">
        for drop in 0..drops_per_nib {
          <span>
            <span style.height="{(@ledger.in_nib * 10 - drop * 100).clamp(0, 100)}%"></span>
          </span>
        }
      </div>
      <InkSum sum={@ledger} drops={pen.ink.drops_taken}/>
    </div>
    <dl class="figures">
      <Figure name="Time" value={seconds(elapsed)}/>
      <Figure name="Against the trial" value={@lead}/>
      <Figure name="Smears" value="{pen.ink.smears()}"/>
      <Figure name="Hand" value={if @mark is some(mark) { "{mark}" } else { "–" }}/>
    </dl>
    <div class="tools">children()</div>
  </header>
}

pub view Figure(name: Str, value: Str) {
  <div><dt>{name}</dt><dd>{value}</dd></div>
}

pub view InkSum(sum: Ledger, drops: Int) {
  <p class="ink-sum">
    "{tenths(sum.in_nib)} in the nib + {tenths(sum.on_page)} on the page = {drops} drops"
  </p>
}

table words_for(advice: Advice) -> Str {
  :begin_line       => "Click or touch the nib, and lead it along the red line."
  :try_again        => "Take up the nib again. Keep its edge along the line to save ink."
  :resume           => "Paused. Take up the nib to go on."
  :ran_dry          => "The nib has run dry, so it goes back to the last well."
  :skidding         => "That ink was still wet!"
  :twist(:thick, _) => "This gate wants a thick stroke. Twist the nib across the line."
  :twist(:thin, _)  => "This gate wants a thin stroke. Twist the nib along the line."
  :come_back        => "You've left the nib behind. Go back for it."
  :mind_wet_ink     => "Blue ink is wet. Let it dry before you cross it."
  :save_ink         => "The ink is low. Twist the nib along the line to make it last."
  :lay_nib          => "Lay the nib on the pale edge for a fair hand."
  :follow           => "Follow the red line to the next well."
}

pub view BottomBar(advice: Advice) {
  <footer class="bottom-bar">
    <TwistButton control={:anticlockwise}>
      <Icon name={icons.rotate_ccw}/><kbd>"A"</kbd>
    </TwistButton>
    <p role="status">{words_for(advice)}</p>
    <TwistButton control={:clockwise}><kbd>"D"</kbd><Icon name={icons.rotate_cw}/></TwistButton>
  </footer>
}

// It twists for as long as it's held. A click that has no pointer, as from Enter, gives one nudge.
view TwistButton(control: Control, children: view()) {
  <button
    aria-label="Twist {control.name}"
    on.pointerdown={controls.press_button(control, event)}
    on.pointerup={controls.release_button(event)}
    on.pointerleave={controls.release_button(event)}
    on.pointercancel={controls.release_button(event)}
    on.contextmenu={event.prevent_default()}
    on.click={if event.click_count == 0 { controls.nudge(control) }}
  >
    children()
  </button>
}
