// The screen on which a parade is walked.
import ../game
import ../keys
import ../sound/soundtrack { Soundtrack }
import ./dashboard { Dashboard }
import ./pause_dialog { PauseDialog }
import ./stage { Stage }
import ./top_bar { TopBar }

pub view Street() {
  <TopBar/>
  <Stage/>
  <Dashboard parade={game.parade} day={game.day}/>
  <Soundtrack/>

  // A keydown never leaves a dialog.
  if game.phase is :paused { <PauseDialog on.keydown={keys.press(event)}/> }
}
