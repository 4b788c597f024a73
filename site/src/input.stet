// What the player is holding down.
import ./rules/walker { Controls, Sidestep }

pub type Move = walk | up | down

// These are physical keys, so W, S and D are in the same place on every layout.
table move_for(code: Str) -> Move? {
  "ArrowRight" or "KeyD" => :walk
  "ArrowUp" or "KeyW"    => :up
  "ArrowDown" or "KeyS"  => :down
  else                   => none
}

type Holder = keyboard(code: Text) | pointer(id: Int)

// Each move is kept under whatever holds it, since two keys or fingers may hold the same one.
var held = Map<Holder, Move>()

pub live controls = Controls {
  is_walking: is_held(:walk),
  sidestep: sidestep_for(is_held(:up), is_held(:down)),
}

table sidestep_for(is_up: Bool, is_down: Bool) -> Sidestep {
  true  | false => :up
  false | true  => :down
  _     | _     => :straight
}

pub fn is_held(move: Move) -> Bool { @held.any((_, other) => other == move) }

// Both sidesteps together count, though they take him nowhere.
pub live is_any_held = Move.all.any(move => is_held(move))

// Returns false if the key isn't for a move.
pub fn press_key(event: KeyEvent) -> Bool {
  if event.ctrl or event.meta or event.alt { return false }
  move = move_for(event.code) else return false
  event.prevent_default()
  @held[:keyboard(event.code)] = move
  true
}

pub fn release_key(event: KeyEvent) { _ = @held.swap_remove(:keyboard(event.code)) }

pub fn press_button(event: PointerEvent, move: Move) { @held[:pointer(event.id)] = move }

pub fn release_button(event: PointerEvent) { _ = @held.swap_remove(:pointer(event.id)) }

pub fn release_all() { @held = Map() }
