// What the player is holding down.
import browser { RegExp }
import ./rules/walker { Controls, Sidestep }

pub type Move = walk | up | down

// These are physical keys, so W, S and D are in the same place on every layout.
table move_for(code: Str) -> Move? {
  "ArrowRight" or "KeyD" => :walk
  "ArrowUp" or "KeyW"    => :up
  "ArrowDown" or "KeyS"  => :down
  else                   => none
}

type Holder = keyboard(code: Text) | pointer(id: Int)

// Each move is kept under whatever holds it, since two keys or fingers may hold the same one.
var held = Map<Holder, Move>()

pub live controls = Controls {
  is_walking: is_held(:walk),
  sidestep: sidestep_for(is_held(:up), is_held(:down)),
}

table sidestep_for(is_up: Bool, is_down: Bool) -> Sidestep {
  true  | false => :up
  false | true  => :down
  _     | _     => :straight
}

pub fn is_held(move: Move) -> Bool { @held.any((_, other) => other == move) }

// Both sidesteps together count, though they take him nowhere.
pub live is_any_held = Move.all.any(move => is_held(move))

// Returns false if the key isn't for a move.
pub fn press_key(event: KeyEvent) -> Bool {
  if event.ctrl or event.meta or event.alt { return false }
  move = move_for(event.code) else return false
  event.prevent_default()
  @held[:keyboard(event.code)] = move
  true
}

// Marks count, since some alphabets' vowels are marks, such as the one on a Hindi keyboard's R.
const non_latin_letter = `^(?!\p{sc=Latin}|\p{sc=Common}|\p{sc=Inherited})[\p{Letter}\p{Mark}]`

// A key that types a non-Latin letter stands for the letter in its place on a US keyboard.
pub fn with_latin_letter(event: KeyEvent) -> KeyEvent {
  if not RegExp(non_latin_letter, "u").test(event.key) { return event }
  letter = event.code.strip_prefix("Key") else return event
  KeyEvent { ..event, key: letter.lower_ascii() }
}

pub fn release_key(event: KeyEvent) { _ = @held.swap_remove(:keyboard(event.code)) }

pub fn press_button(event: PointerEvent, move: Move) { @held[:pointer(event.id)] = move }

pub fn release_button(event: PointerEvent) { _ = @held.swap_remove(:pointer(event.id)) }

pub fn release_all() { @held = Map() }
