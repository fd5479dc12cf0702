import widgets/toasts
import widgets/tooltips
import ./commands { Help, RaceTools }
import ./controls
import ./game
import ./manuscript { Manuscript }
import ./panels { Contents, Results }
import ./race_bars { BottomBar, TopBar }
import ./records { Records, score_of }
import ./shelf { BrowserShelf, Shelf }
import ./sound
import ./stage { Stage }

with Shelf = BrowserShelf {}

// Whatever is added to the records is a score that was worked out from a run.
claim before Records.add(score: added) { score_of returned added }

// Only a finish changes a record or a kept page.
claim never uses Records.add except [game.finish]
claim never uses Shelf.put except [game.finish]
claim never uses Storage.set_file except [Shelf.put]

// Whatever is kept is the page of a finished run, and it goes in that page's own place.
claim before Shelf.put(key, contents) {
  any Manuscript.new(course, run) returned page {
    run.phase == :finished
      and key == "page/{course.folio.numeral}"
      and Manuscript.packed(page) returned contents
  }
}

view Page() {
  <main
    class="dark desk"
    class.racing={game.is_racing}
    on.keydown={
      sound.wake()
      controls.press_key(event)
      commands.press_key(event)
    }
    on.pointerup={sound.wake()}
    on.keyup={controls.release_key(event)}
  >
    <Panels/>
    <Stage/>
    <Help/>
    <toasts.ToastList/>
    <tooltips.Tooltips/>
  </main>
}

// The desk changes with every frame, so reading it in Page would draw all of that again each time.
view Panels() {
  match game.desk {
    :choosing(_) => <Contents/>
    :racing(race) => {
      <TopBar pen={race.run.pen} elapsed={race.run.elapsed}><RaceTools/></TopBar>
      <BottomBar advice={race.advice}/>
    }
    :admiring(admired) => <Results admired={admired}/>
  }
}
