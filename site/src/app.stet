// A game in which the player walks a papier-mache mayor, whose springy head makes the laws.
import browser
import widgets/dialog { ConfirmDialog }
import widgets/shortcuts { Command }
import ./art/confetti { Confetti }
import ./art/scene { Scene }
import ./game
import ./input
import ./rules/carnival { Carnival }
import ./rules/newspaper
import ./rules/parade { Parade }
import ./rules/spring { Spring }
import ./saved
import ./screens/dashboard { Dashboard }
import ./screens/front_page { MorningAfter }
import ./screens/poster { Poster }
import ./screens/result { ElectionResult }
import ./screens/top_bar { PauseDialog, TopBar }
import ./sound/soundtrack { Soundtrack }

// No handler moves the head. Only the passing of time does, through the walker.
claim never uses Carnival.tick except [game.march]
claim never uses Parade.tick except [Carnival.tick]
claim never uses Spring.after except [Parade.tick]

// No handler can end the wait after a pause, short of starting over or leaving. Only a move does.
claim never uses Carnival.go_on except [game.go_on]

// No screen can make up a parade or a paper of its own.
claim never uses Parade.new except [
  Carnival.new,
  Carnival.start,
  Carnival.serve,
  Carnival.go_to_poster,
]

claim never uses newspaper.print except [Carnival.go_to_press, Carnival.approval]

// Only a single parade earns a best rating, and only a term's parade is entered in the term.
claim before saved.record_approval(_, approval) { Carnival.approval returned some(approval) }

claim before saved.enter_parade(minutes) { Carnival.minutes returned some(minutes) }

// A term is only forgotten once it's over, or the player has agreed to resign.
claim before saved.forget_term(term) { term.next_day() is none or dialog.confirm returned true }

type Shortcut = pause | restart | mute

const commands: List<Command<Shortcut>> = [
  Command { id: :pause, label: "Pause", keys: "p" },
  Command { id: :restart, label: "Start over", keys: "r" },
  Command { id: :mute, label: "Sound", keys: "m" },
]

var listener = shortcuts.Listener()

fn press_key(event: KeyEvent) {
  if game.phase is not :marching | :paused | :waiting { return }

  // Moves come first, since on some layouts the key for a sidestep types R.
  if input.press_key(event) { return }

  shortcut = @listener.press(input.with_latin_letter(event), commands) else return
  if event.repeat { return }
  match shortcut {
    :pause => toggle_pause()
    :restart => game.restart()
    :mute => saved.toggle_sound()
  }
}

fn toggle_pause() {
  if game.phase is :paused { game.resume() } else { game.pause() }
}

fn press_escape(event: browser.KeyboardEvent) {
  if event.ctrl_key or event.meta_key or event.alt_key or event.shift_key { return }

  // This goes for a repeat too, or the browser would let it close the dialog.
  event.prevent_default()
  if not event.repeat { toggle_pause() }
}

view Page() {
  <main class="light" on.keydown={press_key(event)} on.keyup={input.release_key(event)}>
    match game.phase {
      :choosing => <div class="lobby"><Stage/><Poster/><ConfirmDialog/></div>
      :marching | :paused | :waiting => <Street/>
      :reading(paper) => <MorningAfter paper={paper}/>
      :facing_voters(election) => <ElectionResult election={election}/>
    }
  </main>
}

view Street() {
  // A tooltip keeps Escape from every element's handler, so it has to be heard on its way down.
  task hear_escape {
    window.on_keydown(event => if event.key == "Escape" { press_escape(event) }, capture: true)
  }

  <TopBar/>
  <Stage/>
  <Dashboard parade={game.parade} day={game.day}/>
  <Soundtrack/>

  // A keydown never leaves a dialog.
  if game.phase is :paused { <PauseDialog on.keydown={press_key(event)}/> }
}

view Stage() {
  // No drawing can tilt the head by looking at the keys.
  claim never uses input.is_held

  <div class="stage" class.waiting={game.phase is :waiting}>
    <Scene parade={game.parade} day={game.day} laws={game.laws}/>
    if game.is_at_town_hall { <Confetti/> }
    if game.phase is :marching | :waiting and game.parade.walker.distance == 0 {
      <p class="prompt">"Hold " <kbd>"→"</kbd> " to set off" <small>"Let go to stop"</small></p>
    } else if game.phase is :waiting {
      <p class="prompt go-on" role="status">
        "Hold " <kbd>"→"</kbd> " to go on"
        <small>"or any key or button that walks or sidesteps"</small>
      </p>
    }
  </div>
}
