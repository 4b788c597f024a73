// The mayor's head, and what the town takes it to be saying. Nothing here knows about the keys.
import ./spring { Spring, full_swing }

// The head is nearly still while both of its swings are narrower than this.
pub const still_percent = 20

const still_swing = full_swing * still_percent / 100
const still_energy = still_swing * still_swing

// A full stop or a sharp sidestep gives a little over half of a full swing.
const nod_leverage = 800
const shake_leverage = 660

pub type Answer = approved | rejected | undecided

// How much the speed of the body under the head changed in one tick.
pub data Jolt { forward: Int = 0, sideways: Int = 0 }

pub data Head { nod: Spring = Spring {}, shake: Spring = Spring {} }

// The head one tick later. It lags behind the body, so braking throws it forward.
pub fn Head.after(self, jolt: Jolt) -> Head {
  // A nod dies down unless the pace changes, and a shake dies down unless there's a swerve.
  claim if jolt.forward == 0 {
    result.nod.energy() < @nod.energy() or result.nod == Spring {}
  }

  claim if jolt.sideways == 0 {
    result.shake.energy() < @shake.energy() or result.shake == Spring {}
  }

  // It goes on long after its cause. Only a jolt along its own axis can disturb it, and then by no
  // more than that jolt's worth.
  claim is_within(result.nod, @nod.after(:nod, 0), jolt.forward.abs() * nod_leverage)
  claim is_within(result.shake, @shake.after(:shake, 0), jolt.sideways.abs() * shake_leverage)

  Head {
    nod: @nod.after(:nod, -jolt.forward * nod_leverage),
    shake: @shake.after(:shake, -jolt.sideways * shake_leverage),
  }
}

spec fn is_within(swing: Spring, left_alone: Spring, push: Int) -> Bool {
  swing.bend == left_alone.bend and (swing.momentum - left_alone.momentum).abs() <= push
}

// An exact tie is a refusal, since that leaves the town as it was.
pub fn Head.answer(self) -> Answer {
  spec is_nearly_still = @nod.energy() < still_energy and @shake.energy() < still_energy
  claim (result == :undecided) == is_nearly_still
  claim (result == :approved) == (not is_nearly_still and @nod.energy() > @shake.energy())

  // The gauges and the paper never show widths that contradict the answer.
  claim (result == :undecided) == (@nod.percent() < 20 and @shake.percent() < 20)
  claim if result == :approved { @nod.percent() >= @shake.percent() }
  claim if result == :rejected { @shake.percent() >= @nod.percent() }

  // Nothing becomes law without a nod, and nobody is turned down without a shake.
  claim if @nod == Spring {} { result != :approved }
  claim if @shake == Spring {} { result != :rejected }

  // A head that's bent a fifth of the way to its stop is never called still.
  claim if @nod.bend.abs() >= 200_000 or @shake.bend.abs() >= 200_000 { result != :undecided }

  (nod, shake) = (@nod.energy(), @shake.energy())
  if max(nod, shake) < still_energy { return :undecided }
  if nod > shake { :approved } else { :rejected }
}
