// The panel beside the page, before a race and after it.
import browser
import icons { Icon }
import ./commands
import ./figures { seconds }
import ./folios { Folio, folios, own_numeral }
import ./game { Admired }
import ./keepsake
import ./own_words { OwnWords }
import ./race_bars { Figure, InkSum }
import ./records { Seal }
import ./shelf
import ./verdict { Verdict }

pub view Contents() {
  var is_composing = false

  <section class="panel">
    <h1>"Before the Nib Runs Dry"</h1>
    <p>
      "Race a broad pen from well to well on one dip of ink. "
      "Twist it thick for the gates and thin to save ink, and don't cross a line that's still wet."
    </p>
    <button class="primary" autofocus on.click={game.begin(game.next_unwritten)}>
      "Take up the pen"
    </button>
    <ol class="folios">
      for folio in folios key folio.numeral { <FolioRow folio={folio}/> }
      if shelf.pages.get(own_numeral) is some(own) { <FolioRow folio={own.folio()}/> }
    </ol>
    <div class="choices">
      <button on.click={@is_composing = true}>"Your own words"</button>
      <button on.click={commands.show_help()}>"How to play"</button>
    </div>
    if @is_composing { <OwnWords on.close={@is_composing = false}/> }
  </section>
}

view FolioRow(folio: Folio) {
  <li>
    <FolioButton folio={folio}/>
    if shelf.pages.get(folio.numeral) is some(page) {
      <button class="plain kept" aria-description={folio.title()} on.click={game.admire_kept(page)}>
        <Icon name={icons.scroll_text}/>"See your page"
      </button>
    }
  </li>
}

view FolioButton(folio: Folio) {
  live best = game.best_on(folio)

  <button class="plain folio" on.click={game.begin(folio)}>
    <span class="numeral">"{folio.numeral} "</span>
    <i>"{folio.title()} "</i>
    <span class="bests">
      if folio.is_own() { <small>"own words"</small> }
      if @best?.time is some(time) { <small>"{seconds(time)} "</small> }
      if @best?.mark is some(mark) { <small>"Hand {mark}"</small> }
    </span>
    if folio.is_own() { return }
    for seal in Seal.all {
      <WaxSeal seal={seal} is_won={@best?.seals.has(seal) else false}/>
    }
  </button>
}

view WaxSeal(seal: Seal, is_won: Bool) {
  <span
    class="seal"
    class.won={is_won}
    role="img"
    aria-label="{seal.title}, {if is_won { "won" } else { "not won" }}"
  >
    match seal {
      :swift => <Icon name={icons.feather}/>
      :spotless => <Icon name={icons.sparkle}/>
      :thrifty => <Icon name={icons.droplet}/>
      :fair => <Icon name={icons.pen_tool}/>
    }
  </span>
}

pub view Results(admired: Admired) {
  live page = admired.page
  live folio = @page.folio()

  // On a phone, the list or the focus may have scrolled the sheet and its mark out of sight.
  task scroll_to_top {
    restart on admired.shows_faults

    await next_draw()
    window.scroll_to(0, 0)
    Window.scroll("results", 0, 0)
  }

  <section id="results" class="panel results">
    <h1>"The page is written"</h1>
    if admired.failed_to_keep {
      <div class="alert warning" role="alert">
        "This browser couldn't keep the page. Save it before you leave."
      </div>
    }
    <Verdict hand={@page.score.hand} shows_faults={admired.shows_faults}/>
    <dl class="figures">
      <Figure name="Your time" value={seconds(@page.score.time)}/>
      <Figure name="The trial pen" value={seconds(@page.trial_time)}/>
      <Figure name="Smears" value="{@page.smears()}"/>
      <Figure name="Ran dry" value="{@page.times_dry}"/>
    </dl>
    <InkSum sum={@page.ledger} drops={@page.drops_taken}/>
    <ul class="seals">
      for seal in Seal.all {
        // There was no Fair to win when an unmarked page was written.
        if seal == :fair and @page.score.hand is none { continue }
        is_won = @page.score.seals.has(seal)
        <li class.earned={is_won}>
          <WaxSeal seal={seal} is_won={is_won}/>
          <b>{seal.title}</b>
          <small>{seal.feat}</small>
        </li>
      }
    </ul>
    if @folio.next() is some(next) {
      <button class="primary" autofocus on.click={game.begin(next)}>"Next: {next.title()}"</button>
    }
    if @folio.is_own() {
      <button class="primary" autofocus on.click={own_words.copy_link(@folio)}>
        "Copy a link for a friend"
      </button>
    }
    <button on.click={keepsake.save_picture(@page, admired.guide)}>
      <Icon name={icons.download}/>"Save the page"
    </button>
    <div class="choices">
      <button on.click={game.start_over()}>"Write it again"</button>
      <button on.click={game.leave()}>"All pages"</button>
    </div>
  </section>
}
