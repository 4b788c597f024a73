import ./art/scene { Scene }
import ./game
import ./input
import ./screens/dashboard { Dashboard }

view Page() {
  <main class="light" on.keydown={input.press_key(event)} on.keyup={input.release_key(event)}>
    <div class="stage"><Scene parade={game.parade} day={:market}/></div>
    <Dashboard parade={game.parade}/>
  </main>
}
