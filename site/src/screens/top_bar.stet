// The strip above the street, which shows how the parade is going, and can pause it.
import icons { Icon }
import widgets/tooltips { Tooltips }
import ../game
import ../saved
import ../wording
import ./tap_button { TapButton }

pub view TopBar() {
  <header class="top-bar">
    <h1>{game.day.title}</h1>
    <ol class="progress" aria-label="Petitions">
      for position, petition in game.parade.petitions key position {
        if petition.outcome() is some(outcome) {
          <li class="heard {outcome.name}" aria-label={outcome.name}>{wording.mark(outcome)}</li>
        } else {
          <li>{position + 1}</li>
        }
      }
    </ol>
    <div class="tools">
      <TapButton
        class="icon"
        aria-label={if saved.is_muted { "Unmute" } else { "Mute" }}
        data-tip="Sound"
        data-tip-keys="M"
        on.press={saved.toggle_sound()}
      >
        <Icon name={if saved.is_muted { icons.volume_x } else { icons.volume_2 }}/>
      </TapButton>
      <TapButton
        class="icon"
        aria-label="Pause"
        data-tip="Pause"
        data-tip-keys="P"
        on.press={game.pause()}
      >
        <Icon name={icons.pause}/>
      </TapButton>
    </div>
  </header>
  <Tooltips/>
}
