// A page of the player's own words, and the link that sends one to a friend.
import browser
import router
import widgets/dialog
import widgets/toasts
import ./folios { Folio, own_folio }
import ./game
import ./verse { Problem, longest_line, most_lines, verse_of }

type Reading = fits(List<Text>) | refused(Problem)

fn read_words(typed: Str) -> Reading {
  Reading.fits(verse_of(typed)) catch problem { Reading.refused(problem) }
}

fn explain(problem: Problem) -> Text {
  match problem {
    :no_letters => "Type a few words, in the letters a to z."
    :unknown_letter => "The scribe knows only the letters a to z, with or without accents."
    :number => "The scribe writes no numbers. Spell them out."
    :long_word => "A word can have up to {longest_line} letters."
    :too_many_words => "That won't fit on {most_lines} lines of {longest_line} letters."
  }
}

pub view OwnWords(on.close) {
  var typed = ""
  live reading = read_words(@typed)

  <dialog.Dialog aria-label="Your own words" on.close={on.close()}>
    <h2>"Your own words"</h2>
    <form on.submit={if @reading is :fits(lines) { game.begin(own_folio(lines)) }}>
      <label>"What shall the page say?" <input autocomplete="off" value={edit @typed}/></label>
      <p class="muted" role="status">
        match @reading {
          :fits(lines) => "It will read: {lines.join(" / ")}"
          :refused(problem) => "{explain(problem)}"
        }
      </p>
      <footer>
        <button type="button" on.click={on.close()}>"Cancel"</button>
        <button class="primary" disabled={@reading is :refused(_)}>"Rule the page"</button>
      </footer>
    </form>
  </dialog.Dialog>
}

task follow_link {
  words = router.query("words") else return
  match read_words(words) {
    :fits(lines) => game.begin(own_folio(lines))
    :refused(_) => toasts.show("The words in that link can't be written.", kind: :warning)
  }

  await until game.desk is :choosing(_)
  drop_words_from_address()
}

fn drop_words_from_address() {
  address = URL.parse(window.location.href) else panic("the page's own address is a URL")
  address.search_params.delete("words")
  router.replace(safe_href(address.href) else panic("the page's own address is safe"))
}

pub action copy_link(folio: Folio) {
  skip if running

  here = window.location
  link = "{here.origin}{here.pathname}?words={folio.title().replace(" ", "-")}"
  if await Clipboard.write(link) {
    toasts.show("Copied a link that lets a friend write this page.")
  } else {
    toasts.show("This browser wouldn't copy the link, which is {link}", duration: 0s)
  }
}
