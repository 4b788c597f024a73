// One direction in which the mayor's neck can swing.

// The neck hits its stop at this bend.
pub const full_swing = 1_000_000

pub type Bend = Int where -full_swing <= it <= full_swing

// `momentum` is measured by the bend that it would carry the spring to. A free spring then goes
// round a circle in these two numbers, and the circle's radius is the width of its swing.
pub data Spring { bend: Bend = 0, momentum: Bend = 0 }

const million = 1_000_000

// Each tick turns the circle by a small angle, whose cosine and sine are given in millionths. Both
// are a little short, so that a swing halves in 3 seconds. A nod takes 1.1 seconds, and a shake
// 0.8.
pub table Axis | cosine: Int | sine: Int {
  nod          | 998_755     | 23_775
  shake        | 998_503     | 32_688
}

// The square of the swing's width. It counts momentum, since a head that's rushing through the
// middle of its swing is far from still.
pub fn Spring.energy(self) -> Int {
  claim result == square(@bend) + square(@momentum)
  claim (result == 0) == (self == Spring {})

  @bend * @bend + @momentum * @momentum
}

// The swing's width as a share of the full swing, rounded down.
pub fn Spring.percent(self) -> Int {
  claim 0 <= result <= 100
  claim square(result * 10_000) <= @energy()
  claim result == 100 or @energy() < square((result + 1) * 10_000)

  min(@energy().isqrt() * 100 / full_swing, 100)
}

// How far the spring is bent just now, from -1 to 1.
pub fn Spring.lean(self) -> F64 { F64(@bend) / F64(full_swing) }

// The spring one tick later.
pub fn Spring.after(self, axis: Axis, push: Int) -> Spring {
  // Left alone, a swing only ever dies down.
  claim if push == 0 { result.energy() < @energy() or result.energy() == 0 }

  // So the energy is a fair measure of a swing: the neck never bends beyond that width, and a swing
  // of 1% or more keeps nearly all of it from tick to tick, wherever it is on the circle.
  claim square(result.bend) <= @energy()
  claim if push == 0 and square(full_swing / 100) <= @energy() <= square(full_swing) {
    result.energy() * 1000 >= @energy() * 997
  } by {
    spec bend = axis.cosine * @bend + axis.sine * @momentum
    spec momentum = axis.cosine * @momentum - axis.sine * @bend
    rounding_takes_little_energy(bend, result.bend)
    rounding_takes_little_energy(momentum, result.momentum)
  }

  bend = (axis.cosine * @bend + axis.sine * @momentum) / million
  momentum = (axis.cosine * @momentum - axis.sine * @bend) / million
  proof rounding_adds_no_energy(axis.cosine * @bend + axis.sine * @momentum, within_stops(bend))
  proof rounding_adds_no_energy(axis.cosine * @momentum - axis.sine * @bend, within_stops(momentum))
  Spring { bend: within_stops(bend), momentum: within_stops(momentum + push) }
}

fn within_stops(bend: Int) -> Bend { bend.clamp(-full_swing, full_swing) }

spec fn square(n: Int) -> Int { n * n }

// Dividing and clamping both move a number toward zero, so neither can undo the damping.
proof fn rounding_adds_no_energy(exact: Int, rounded: Int) {
  require 0 <= rounded * million <= exact or exact <= rounded * million <= 0
  claim square(million) * square(rounded) <= square(exact)
}

proof fn rounding_takes_little_energy(exact: Int, rounded: Int) {
  require (exact - rounded * million).abs() < million
  claim square(exact) <= 1_000_100 * million * (square(rounded) + 10_000)

  prove square(exact) <= square(million) * square(rounded.abs() + 1)
}

// The energy of the difference between two swings.
pub spec fn difference(a: Spring, b: Spring) -> Int {
  opaque
  square(a.bend - b.bend) + square(a.momentum - b.momentum)
}

// A wobble that's already there can't grow by being pushed along with the rest of the swing. So a
// move need only be worked out for a resting spring.
pub proof fn same_push_keeps_close(a: Spring, b: Spring, axis: Axis, push: Bend, limit: Int) {
  require difference(a, b) < limit and limit >= square(full_swing / 100)
  claim difference(a.after(axis, push), b.after(axis, push)) < limit

  spec bend = axis.cosine * (a.bend - b.bend) + axis.sine * (a.momentum - b.momentum)
  spec momentum = axis.cosine * (a.momentum - b.momentum) - axis.sine * (a.bend - b.bend)
  turning_damps(axis, a.bend - b.bend, a.momentum - b.momentum)
  rounding_parts_little(bend, a.after(axis, push).bend - b.after(axis, push).bend)
  rounding_parts_little(momentum, a.after(axis, push).momentum - b.after(axis, push).momentum)
}

// These two cases of the triangle inequality say that a swing is at least 20% wide if it's within
// 20% of one of 40%, or within 10% of one of 30%.
pub proof fn close_to_a_wide_swing_is_wide(swing: Spring, wide: Spring) {
  claim 2 * swing.energy() >= wide.energy() - 2 * difference(swing, wide)
  claim 3 * swing.energy() >= 2 * wide.energy() - 6 * difference(swing, wide)

  prove square(2 * swing.bend - wide.bend) + square(2 * swing.momentum - wide.momentum) >= 0
  prove square(3 * swing.bend - 2 * wide.bend) + square(3 * swing.momentum - 2 * wide.momentum) >= 0
}

proof fn turning_damps(axis: Axis, bend: Int, momentum: Int) {
  claim square(axis.cosine * bend + axis.sine * momentum)
      + square(axis.cosine * momentum - axis.sine * bend)
    <= 998_100 * million * (square(bend) + square(momentum))
}

proof fn rounding_parts_little(exact: Int, rounded: Int) {
  require rounded.abs() * million <= exact.abs() + 2 * million
  claim 999_800 * million * square(rounded) <= square(exact) + 20_000 * square(million)

  prove if rounded.abs() >= 2 { square(million) * square(rounded.abs() - 2) <= square(exact) }
}
