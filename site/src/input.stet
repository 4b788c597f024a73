// What the player is holding down.
import ./rules/walker { Controls, Sidestep }

pub type Move = walk | up | down

type Holder = keyboard(code: Text) | pointer(id: Int)

// Each move is kept under whatever holds it, since two keys or fingers may hold the same one.
var held = Map<Holder, Move>()

pub live controls = Controls {
  is_walking: is_held(:walk),
  sidestep: sidestep_for(is_held(:up), is_held(:down)),
}

table sidestep_for(is_up: Bool, is_down: Bool) -> Sidestep {
  true  | false => :up
  false | true  => :down
  _     | _     => :straight
}

pub fn is_held(move: Move) -> Bool { @held.any((_, other) => other == move) }

// Both sidesteps together count, though they take him nowhere.
pub live is_any_held = Move.all.any(move => is_held(move))

pub fn press_key(code: Str, move: Move) { @held[:keyboard(code)] = move }

pub fn release_key(code: Str) { _ = @held.swap_remove(:keyboard(code)) }

pub fn press_button(event: PointerEvent, move: Move) { @held[:pointer(event.id)] = move }

pub fn release_button(event: PointerEvent) { _ = @held.swap_remove(:pointer(event.id)) }

pub fn release_all() { @held = Map() }
