import ./controls
import ./folios { folios }
import ./game
import ./race_bars { BottomBar, TopBar }
import ./stage { Stage }

view Page() {
  <main
    class="dark desk {game.screen.name}"
    on.keydown={controls.press_key(event)}
    on.keyup={controls.release_key(event)}
  >
    if game.screen != :racing {
      <section class="panel">
        <button class="primary" on.click={game.begin(folios[0])}>"Take up the pen"</button>
      </section>
    } else {
      <TopBar><button on.click={game.begin(game.course.folio)}>"Start over"</button></TopBar>
      <BottomBar/>
    }
    <Stage/>
  </main>
}
