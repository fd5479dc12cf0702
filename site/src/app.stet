import widgets/toasts
import widgets/tooltips
import ./commands { Help, RaceTools }
import ./controls
import ./game
import ./manuscript { Manuscript }
import ./panels { Contents, Results }
import ./race_bars { BottomBar, TopBar }
import ./records { Records, score_of }
import ./shelf { BrowserShelf, Shelf }
import ./sound
import ./stage { Stage }

with Shelf = BrowserShelf {}

// Whatever is added to the records is a score that was worked out from a run.
claim before Records.add(score: added) { score_of returned added }

// Only a finish changes a record or a kept page.
claim never uses Records.add except [game.finish]
claim never uses Shelf.put except [game.finish]
claim never uses Storage.set_file except [Shelf.put]

// Whatever is kept is the page of a finished run, and it goes in that page's own place.
claim before Shelf.put(key, contents) {
  any Manuscript.new(course, run) returned page {
    run.phase == :finished
      and key == "page/{course.folio.numeral}"
      and Manuscript.packed(page) returned contents
  }
}

view Page() {
  <main
    class="dark desk {game.screen.name}"
    on.keydown={
      sound.wake()
      controls.press_key(event)
      commands.press_key(event)
    }
    on.pointerup={sound.wake()}
    on.keyup={controls.release_key(event)}
  >
    match game.screen {
      :choosing => <Contents/>
      :admiring => if game.admired is some(page) { <Results page={page}/> }
      :racing => {
        <TopBar><RaceTools/></TopBar>
        <BottomBar/>
      }
    }
    <Stage/>
    <Help/>
    <toasts.ToastList/>
    <tooltips.Tooltips/>
  </main>
}
