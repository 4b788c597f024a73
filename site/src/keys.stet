// What each key does on the street. A press begins at `press`, or for Escape at `hear_escape`.
import browser { RegExp }
import widgets/shortcuts { Command }
import ./game
import ./input { Move }
import ./saved

// These are physical keys, so W, S and D are in the same place on every layout.
table move_for(code: Str) -> Move? {
  "ArrowRight" or "KeyD" => :walk
  "ArrowUp" or "KeyW"    => :up
  "ArrowDown" or "KeyS"  => :down
  else                   => none
}

type Shortcut = pause | restart | mute

const commands: List<Command<Shortcut>> = [
  Command { id: :pause, label: "Pause", keys: "p" },
  Command { id: :restart, label: "Start over", keys: "r" },
  Command { id: :mute, label: "Sound", keys: "m" },
]

var listener = shortcuts.Listener()

pub fn press(event: KeyEvent) {
  if not game.is_on_street { return }

  // Moves come first, since on some layouts the key for a sidestep types R.
  is_for_browser = event.ctrl or event.meta or event.alt
  if not is_for_browser and move_for(event.code) is some(move) {
    event.prevent_default()
    input.press_key(event.code, move)
    return
  }

  shortcut = @listener.press(with_latin_letter(event), commands) else return
  if event.repeat { return }
  match shortcut {
    :pause => toggle_pause()
    :restart => game.restart()
    :mute => saved.toggle_sound()
  }
}

pub fn release(event: KeyEvent) { input.release_key(event.code) }

// Marks count, since some alphabets' vowels are marks, such as the one on a Hindi keyboard's R.
const non_latin_letter = `^(?!\p{sc=Latin}|\p{sc=Common}|\p{sc=Inherited})[\p{Letter}\p{Mark}]`

// A key that types a non-Latin letter stands for the letter in its place on a US keyboard.
fn with_latin_letter(event: KeyEvent) -> KeyEvent {
  if not RegExp(non_latin_letter, "u").test(event.key) { return event }
  letter = event.code.strip_prefix("Key") else return event
  KeyEvent { ..event, key: letter.lower_ascii() }
}

// A tooltip keeps Escape from every element's handler, so it has to be heard on its way down.
task hear_escape {
  run while game.is_on_street

  window.on_keydown(event => if event.key == "Escape" { press_escape(event) }, capture: true)
}

fn press_escape(event: browser.KeyboardEvent) {
  if event.ctrl_key or event.meta_key or event.alt_key or event.shift_key { return }

  // This goes for a repeat too, or the browser would let it close the dialog.
  event.prevent_default()
  if not event.repeat { toggle_pause() }
}

fn toggle_pause() {
  if game.phase is :paused { game.resume() } else { game.pause() }
}
