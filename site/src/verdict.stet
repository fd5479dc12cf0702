// A finished page's mark, and the button that shows its faults.
import ./game
import ./hand { Hand }
import ./paint/faults { kink_color, smear_color, untrue_color }
import ./records { is_scrawl }

pub view Verdict(hand: Hand?, shows_faults: Bool) {
  <div class="verdict">
    if hand is some(marked) {
      <p><b>"Hand {marked.mark()}:"</b> " {marked.parts()}"</p>
      if is_scrawl(hand) {
        <p class="scrawl">"A hand under 50 sets no time and wins no Swift."</p>
      }
      <button on.click={game.toggle_faults()}>
        if shows_faults { "Hide the faults" } else { "Show the faults" }
      </button>
      if shows_faults { <FaultKey/> }
    } else {
      <p>"Not marked"</p>
    }
  </div>
}

view FaultKey() {
  <ul class="fault-key" aria-label="Key to the faults">
    <Sign name="Not true">
      <path d="M3 15C8 15 12 5 17 5" stroke={untrue_color} stroke-width="4"/>
    </Sign>
    <Sign name="Kink"><path d="M10 3L17 10L10 17L3 10Z" stroke={kink_color}/></Sign>
    <Sign name="Smear"><circle cx="10" cy="10" r="8" stroke={smear_color}/></Sign>
  </ul>
}

view Sign(name: Str, children: view()) {
  <li><svg viewBox="0 0 20 20" aria-hidden="true">children()</svg>{name}</li>
}
