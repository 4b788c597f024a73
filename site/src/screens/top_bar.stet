// The strip above the street, which shows how the parade is going, and can pause it.
import browser
import icons { Icon }
import widgets/dialog { Dialog }
import widgets/tooltips { Tooltips }
import ../game
import ../saved
import ../wording

pub view TopBar() {
  <header class="top-bar">
    <h1>{game.day.title}</h1>
    <ol class="progress" aria-label="Petitions">
      for position, petition in game.parade.petitions key position {
        if petition.outcome() is some(outcome) {
          <li class="heard {outcome.name}" aria-label={outcome.name}>{wording.mark(outcome)}</li>
        } else {
          <li>{position + 1}</li>
        }
      }
    </ol>
    <div class="tools">
      <TapButton
        class="icon"
        aria-label={if saved.is_muted { "Unmute" } else { "Mute" }}
        data-tip="Sound"
        data-tip-keys="M"
        on.press={saved.toggle_sound()}
      >
        <Icon name={if saved.is_muted { icons.volume_x } else { icons.volume_2 }}/>
      </TapButton>
      <TapButton
        class="icon"
        aria-label="Pause"
        data-tip="Pause"
        data-tip-keys="P"
        on.press={game.pause()}
      >
        <Icon name={icons.pause}/>
      </TapButton>
    </div>
  </header>
  <Tooltips/>
}

pub view PauseDialog(...dialog) {
  <Dialog aria-label="Paused" on.close={game.resume()} ...>
    <div class="stack">
      <h2>"The band is catching its breath"</h2>
      <p>
        "A tip from the last person in the costume: it’s like pushing a swing. Brake as his head tips forward and the nod grows. Brake as it tips back, and the nod dies down."
      </p>
      <p>"A stop of about two seconds, or a sidestep of a little under one, can cancel itself."</p>
      <div class="row">
        <TapButton class="primary" autofocus on.press={game.resume()}>"March on"</TapButton>
        if game.can_restart {
          <TapButton on.press={game.restart()}>"Start over"</TapButton>
        }
        <TapButton on.press={game.go_to_poster()}>"All parades"</TapButton>
      </div>
    </div>
  </Dialog>
}

// A browser makes no click of a tap while another finger is down, so this hears those for itself.
view TapButton(on.press, children: view(), ...button) {
  var began_alone = true

  // A touch that turns into a scroll has an end, but no pointerup.
  var is_tapped = false

  <button
    on.click={on.press()}
    on.touchstart={
      @began_alone = fingers_down(event.handle) == 1
      @is_tapped = false
    }
    on.pointerup={
      @is_tapped = event.touch and 0.0 <= event.x <= event.width and 0.0 <= event.y <= event.height
    }
    on.touchend={
      // A lone tap is left to be a click, so that a double tap is still known for one.
      is_alone = @began_alone and fingers_down(event.handle) == 0
      if is_alone or not @is_tapped { return }

      // Any click that followed would press this again, or whatever has come up in its place.
      event.prevent_default()
      on.press()
    }
    ...
  >
    children()
  </button>
}

fn fingers_down(event: EventHandle) -> Int {
  browser.event_of(event)?.as<TouchEvent>()?.touches.size else panic("that wasn't a touch")
}
