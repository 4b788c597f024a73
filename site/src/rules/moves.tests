// Which stops and sidesteps count, as README.md lists them. Each begins with a still head, and is
// judged half a second after it ends.
import ./day { Day }
import ./head { Answer }
import ./postbag { Postbag }
import ./samples { Figure, hold_keys, petition_at, quiet_parade, stand, walk, walk_to }
import ./units { centimeter }
import ./walker { Controls, Sidestep, Walker, curb, top_speed }

// These are less than a tick apart, so no length of move is missed.
fn times(from: Duration, to: Duration) -> List<Duration> {
  var found: List<Duration> = [to]
  for ms in from.ms()..to.ms() by 4 { found.push(Duration.from_ms(ms)) }

  found
}

// `room` is how many centimeters it is to the curb that he's stepping toward.
fn after_sidestep(sidestep: Sidestep, is_walking: Bool, room: Int, time: Duration) -> Answer {
  across = sidestep.direction * (curb - room * centimeter)
  var figure = Figure { walker: Walker { across, speed: if is_walking { top_speed } else { 0 } } }
  figure.hold_keys(Controls { is_walking, sidestep }, time)
  figure.hold_keys(Controls { is_walking }, 500ms)
  figure.head.answer()
}

// Tries it each way, both standing and at full speed.
fn expect_of_sidesteps(room: Int, from: Duration, to: Duration, answer: Answer) {
  for time in times(from, to) {
    for sidestep in [Sidestep.up, :down] {
      for is_walking in [false, true] {
        expect after_sidestep(sidestep, is_walking, room, time) == answer
      }
    }
  }
}

test "a sidestep of 0.15 to 0.65 seconds counts, anywhere that there's 15 centimeters of room" {
  for room in 15..=132 { expect_of_sidesteps(room, 150ms, 650ms, :rejected) }
}

test "a sidestep of 0.95 seconds or more counts, if there's room for it" {
  for room in 105..=132 { expect_of_sidesteps(room, 950ms, 1200ms, :rejected) }
}

test "a sidestep that lasts about as long as one shake cancels its own wobble" {
  for room in 85..=132 { expect_of_sidesteps(room, 750ms, 850ms, :undecided) }
}

test "so does one that the curb ends after that long" {
  for room in 85..=100 { expect_of_sidesteps(room, 750ms, 1200ms, :undecided) }
}

test "a tap is too slight to count, and so is a step into a curb that's close by" {
  for room in 0..=132 { expect_of_sidesteps(room, 0ms, 50ms, :undecided) }

  for room in 0..=10 { expect_of_sidesteps(room, 0ms, 1200ms, :undecided) }
}

fn after_stop(time: Duration) -> Answer {
  var figure = Figure { walker: Walker { speed: top_speed } }
  figure.hold_keys(stand, time)
  figure.hold_keys(walk, 500ms)
  figure.head.answer()
}

test "from full speed, a stop of 0.1 to 1.9 seconds counts as he walks on, and a blink doesn't" {
  for time in times(100ms, 1900ms) { expect after_stop(time) == :approved }

  for time in times(0ms, 50ms) { expect after_stop(time) == :undecided }
}

test "setting off 2 seconds after a stop can cancel what's left of the nod" {
  expect after_stop(2s) == :undecided and after_stop(2500ms) == :approved
}

// Whether the head is nodding in every tick of the second that it takes to get back to full speed.
fn nods_throughout_setting_off(stop: Duration) -> Bool {
  var figure = Figure { walker: Walker { speed: top_speed } }
  figure.hold_keys(stand, stop)
  for _ in 0..240 {
    figure.hold_keys(walk, 5ms)
    if figure.head.answer() != :approved { return false }
  }

  true
}

test "a stop of up to 1.7 seconds counts wherever the line is, and a longer one may not" {
  for time in times(100ms, 1700ms) { expect nods_throughout_setting_off(time) }

  for time in times(1800ms, 2200ms) { expect not nods_throughout_setting_off(time) }
}

fn after_short_walk(time: Duration) -> Answer {
  var figure = Figure {}
  figure.hold_keys(walk, time)
  figure.hold_keys(stand, 500ms)
  figure.head.answer()
}

test "a stop counts once he has walked for 0.4 seconds, and not while he's still slow" {
  for time in times(400ms, 3s) { expect after_short_walk(time) == :approved }

  for time in times(0ms, 350ms) { expect after_short_walk(time) == :undecided }
}

// Market Day's first petition is at 8 meters too.
test "a petition is left undecided by a sidestep that has canceled its own wobble" {
  (step, answer, shake) = each((400ms, Answer.rejected, 49), (800ms, Answer.undecided, 4))
  var parade = quiet_parade([petition_at(8)])
  hold_keys(edit parade, Controls { sidestep: :down }, 60s)
  hold_keys(edit parade, walk, 3900ms)
  hold_keys(edit parade, samples.swerve_up, step)
  walk_to(edit parade, 8)
  petition = parade.petitions[0]
  expect petition.answer() == answer and petition.heard.map(it => it.shake.percent()) == shake
}

// The proofs would say nothing if no parade met their conditions.
test "the moves that are proved can be made on a real route" {
  var postbag = Postbag(1)
  var parade = Day.goose_fair.parade(edit postbag)
  walk_to(edit parade, 3)
  var swerving = copy parade
  swerve(edit swerving, samples.swerve_up)
  stop_short(edit parade)
  expect parade.head.answer() == :approved and swerving.head.answer() == :rejected
}
