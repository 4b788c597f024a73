// The strip above the street, which shows how the parade is going, and can pause it.
import icons { Icon }
import widgets/dialog { Dialog }
import widgets/tooltips { Tooltips }
import ../game
import ../saved
import ../wording

pub view TopBar() {
  <header class="top-bar">
    <h1>{game.day.title}</h1>
    <ol class="progress" aria-label="Petitions">
      for position, petition in game.parade.petitions key position {
        if petition.outcome() is some(outcome) {
          <li class="heard {outcome.name}" aria-label={outcome.name}>{wording.mark(outcome)}</li>
        } else {
          <li>{position + 1}</li>
        }
      }
    </ol>
    <div class="tools">
      <button
        class="icon"
        aria-label={if saved.is_muted { "Unmute" } else { "Mute" }}
        data-tip="Sound"
        data-tip-keys="M"
        on.click={saved.toggle_sound()}
      >
        <Icon name={if saved.is_muted { icons.volume_x } else { icons.volume_2 }}/>
      </button>
      <button
        class="icon"
        aria-label="Pause"
        data-tip="Pause"
        data-tip-keys="P"
        on.click={game.pause()}
      >
        <Icon name={icons.pause}/>
      </button>
    </div>
  </header>
  <Tooltips/>
}

pub view PauseDialog(...dialog) {
  <Dialog aria-label="Paused" on.close={game.resume()} ...>
    <div class="stack">
      <h2>"The band is catching its breath"</h2>
      <p>
        "A tip from the last person in the costume: it’s like pushing a swing. Brake as his head tips forward and the nod grows. Brake as it tips back, and the nod dies down."
      </p>
      <p>"A stop of about two seconds, or a sidestep of a little under one, can cancel itself."</p>
      <div class="row">
        <button class="primary" autofocus on.click={game.resume()}>"March on"</button>
        if game.can_restart { <button on.click={game.restart()}>"Start over"</button> }
        <button on.click={game.go_to_poster()}>"All parades"</button>
      </div>
    </div>
  </Dialog>
}
