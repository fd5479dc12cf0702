import widgets/toasts
import widgets/tooltips
import ./commands { Help, RaceTools }
import ./controls
import ./game
import ./panels { Contents, Results }
import ./race_bars { BottomBar, TopBar }
import ./records { Records, score_of }
import ./shelf { BrowserShelf, Shelf }
import ./sound
import ./stage { Stage }

with Shelf = BrowserShelf {}

// Whatever is added to the records is a score that was worked out from a run.
claim before Records.add(score: added) { score_of returned added }

view Page() {
  <main
    class="dark desk {game.screen.name}"
    on.keydown={
      sound.wake()
      controls.press_key(event)
      commands.press_key(event)
    }
    on.pointerup={sound.wake()}
    on.keyup={controls.release_key(event)}
  >
    match game.screen {
      :choosing => <Contents/>
      :admiring => if game.admired is some(page) { <Results page={page}/> }
      :racing => {
        <TopBar><RaceTools/></TopBar>
        <BottomBar/>
      }
    }
    <Stage/>
    <Help/>
    <toasts.ToastList/>
    <tooltips.Tooltips/>
  </main>
}
