// The pause screen.
import widgets/dialog { Dialog }
import ../game
import ./tap_button { TapButton }

pub view PauseDialog(...dialog) {
  <Dialog aria-label="Paused" on.close={game.resume()} ...>
    <div class="stack">
      <h2>"The band is catching its breath"</h2>
      <p>
        "A tip from the last person in the costume: it’s like pushing a swing. Brake as his head tips forward and the nod grows. Brake as it tips back, and the nod dies down."
      </p>
      <p>"A stop of about two seconds, or a sidestep of a little under one, can cancel itself."</p>
      <div class="row">
        <TapButton class="primary" autofocus on.press={game.resume()}>"March on"</TapButton>
        if game.can_restart {
          <TapButton on.press={game.restart()}>"Start over"</TapButton>
        }
        <TapButton on.press={game.go_to_poster()}>"All parades"</TapButton>
      </div>
    </div>
  </Dialog>
}
