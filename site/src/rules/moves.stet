// Proofs that the player's two moves work. Each plays its move in any parade that has room for it.
// The page doesn't call them.
//
// The build works out how wide a move swings a resting spring, and the real spring stays within its
// first wobble of that. A move's push is its change of speed in a tick, times the head's leverage.
import ./parade { Parade }
import ./spring {
  Axis, Bend, Spring, close_to_a_wide_swing_is_wide, difference, same_push_keeps_close,
}
import ./units { centimeter }
import ./walker { Controls, Sidestep, curb, top_speed }

// The energy of a swing whose width is this many percent.
spec fn energy_at(width: Int) -> Int { width * width * 100_000_000 }

// Neither a goose nor the band can reach him for this long. For either move, it's enough that the
// band is 35 centimeters behind him, and that no goose stands in the next 105.
spec fn is_clear_for(parade: Parade, ticks: Int) -> Bool {
  parade.band.gap >= ticks * top_speed and every goose in parade.geese {
    goose.startled_at is not none
      or goose.at < parade.walker.distance
      or goose.at > parade.walker.distance + 70 * centimeter + ticks * top_speed
  }
}

// A full stop takes under a fifth of a second.
const stop_ticks = 45
const stop_push = 12_800
const is_stop_wide: Bool = pushed_from_rest(:nod, stop_push, stop_ticks).percent() >= 40

// A full stop from full speed makes a nearly still head nod, whatever wobble it had.
pub fn stop_short(edit parade: Parade) {
  proved require parade.walker.speed == top_speed and parade.walker.side_speed == 0
  proved require parade.head.answer() == :undecided and is_clear_for(parade, stop_ticks)
  claim parade.walker.speed == 0 and parade.head.answer() == :approved

  for tick in 0..stop_ticks {
    invariant parade.walker.speed == top_speed - 16 * tick and parade.walker.side_speed == 0
    invariant is_clear_for(parade, stop_ticks - tick)
    invariant parade.head.shake.energy() < energy_at(20)
    invariant difference(parade.head.nod, pushed_from_rest(:nod, stop_push, tick)) < energy_at(20)

    spec from_rest = pushed_from_rest(:nod, stop_push, tick)
    proof same_push_keeps_close(parade.head.nod, from_rest, :nod, stop_push, energy_at(20))
    spec pushed = parade.head.nod.after(:nod, stop_push)
    tick_in_the_clear(edit parade, Controls {}, stop_ticks - tick)

    // The proof is much quicker for being told that the tick gave this push.
    prove parade.head.nod == pushed
    prove pushed_from_rest(:nod, stop_push, tick + 1) == from_rest.after(:nod, stop_push)
  }

  prove is_stop_wide
  proof close_to_a_wide_swing_is_wide(
    parade.head.nod,
    pushed_from_rest(:nod, stop_push, stop_ticks),
  )
}

// A sidestep reaches its full speed in a twelfth of a second.
const swerve_ticks = 20
const swerve_push = 15_840

const is_swerve_wide: Bool = pushed_from_rest(:shake, swerve_push, swerve_ticks).percent() >= 30
  and pushed_from_rest(:shake, -swerve_push, swerve_ticks).percent() >= 30

// A sidestep at an even pace makes a nearly still head shake. It's gentler than a stop, so this
// needs the shake to start under 10%.
pub fn swerve(edit parade: Parade, controls: Controls) {
  proved require parade.walker.speed == if controls.is_walking { top_speed } else { 0 }
  proved require parade.walker.side_speed == 0 and controls.sidestep != :straight
  proved require toward(controls.sidestep, parade.walker.across) <= curb - 10 * centimeter
  proved require parade.head.nod.energy() < energy_at(20)
    and parade.head.shake.energy() < energy_at(10)
  proved require is_clear_for(parade, swerve_ticks)
  claim parade.head.answer() == :rejected

  spec push = toward(controls.sidestep, -swerve_push)
  for tick in 0..swerve_ticks {
    invariant parade.walker.speed == old parade.walker.speed
    invariant toward(controls.sidestep, parade.walker.side_speed) == 24 * tick
    invariant toward(controls.sidestep, parade.walker.across) <= curb - 10 * centimeter + 480 * tick

    // The road stays clear for the rest of the move.
    invariant is_clear_for(parade, swerve_ticks - tick)
    invariant parade.head.nod.energy() < energy_at(20)
    invariant difference(parade.head.shake, pushed_from_rest(:shake, push, tick)) < energy_at(10)

    spec from_rest = pushed_from_rest(:shake, push, tick)
    proof same_push_keeps_close(parade.head.shake, from_rest, :shake, push, energy_at(10))
    tick_in_the_clear(edit parade, controls, swerve_ticks - tick)
  }

  prove is_swerve_wide
  prove pushed_from_rest(:shake, swerve_push, swerve_ticks).percent() >= 30
  prove pushed_from_rest(:shake, -swerve_push, swerve_ticks).percent() >= 30
  proof close_to_a_wide_swing_is_wide(
    parade.head.shake,
    pushed_from_rest(:shake, push, swerve_ticks),
  )
}

spec fn toward(sidestep: Sidestep, length: Int) -> Int {
  if sidestep == :up { -length } else { length }
}

fn pushed_from_rest(axis: Axis, push: Bend, ticks: Size) -> Spring {
  if ticks == 0 { return Spring {} }
  pushed_from_rest(axis, push, ticks - 1).after(axis, push)
}

fn tick_in_the_clear(edit parade: Parade, controls: Controls, ticks_left: Int) {
  proved require ticks_left > 0 and is_clear_for(parade, ticks_left)
  claim is_clear_for(parade, ticks_left - 1)
  claim parade.walker == (old parade.walker).after(controls)
  claim parade.head == (old parade.head).after(parade.walker.jolt_since(old parade.walker))

  parade.tick(controls)
}
