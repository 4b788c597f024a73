import ./day { Day }
import ./head { Answer }
import ./samples { hold_keys, petition_at, quiet_parade, stand, swerve_up, walk, walk_to }
import ./units { ticks_per_second }

fn answers(parade: Parade) -> List<Answer?> { parade.petitions.map(it => it.answer()) }

test "a stroll leaves a petition undecided, a stop approves one, and a swerve rejects one" {
  var parade = quiet_parade([petition_at(5), petition_at(10), petition_at(20)])
  walk_to(edit parade, 8)
  expect answers(parade) == [:undecided, none, none]
  hold_keys(edit parade, stand, 300ms)
  walk_to(edit parade, 18)
  hold_keys(edit parade, swerve_up, 300ms)
  walk_to(edit parade, 26)
  expect answers(parade) == [:undecided, :approved, :rejected] and not parade.is_over()
  walk_to(edit parade, 27)
  expect parade.is_over()
}

test "a nod that was meant for one petition carries on to the next" {
  var parade = quiet_parade([petition_at(6), petition_at(9), petition_at(20)])
  walk_to(edit parade, 5)
  hold_keys(edit parade, stand, 300ms)
  walk_to(edit parade, 20)
  expect answers(parade) == [:approved, :approved, :undecided]
}

test "stopping just past a petition is too late" {
  var parade = quiet_parade([petition_at(5)])
  walk_to(edit parade, 5)
  hold_keys(edit parade, stand, 1s)
  expect parade.head.answer() == :approved and answers(parade) == [:undecided]
}

test "petitions that are out of order, or on the same spot, are each heard" {
  var parade = quiet_parade([petition_at(9), petition_at(3), petition_at(9)])
  walk_to(edit parade, 7)
  hold_keys(edit parade, swerve_up, 300ms)
  hold_keys(edit parade, walk, 2s)
  expect answers(parade) == [:rejected, :undecided, :rejected]
}

fn parade_with_goose() -> Parade {
  Parade([petition_at(7)], [Goose { at: 5 * meter, across: 0 }], 1)
}

test "walking into a goose stops the mayor dead, once, and so he nods" {
  var parade = parade_with_goose()
  while parade.geese_startled() == 0 { parade.tick(walk) }
  expect parade.walker.speed == 0
  walk_to(edit parade, 7)
  expect answers(parade) == [:approved] and parade.geese_startled() == 1
}

test "dodging a goose makes him shake" {
  var parade = parade_with_goose()
  walk_to(edit parade, 3)
  hold_keys(edit parade, swerve_up, 400ms)
  walk_to(edit parade, 7)
  expect answers(parade) == [:rejected] and parade.geese_startled() == 0
}

// The shorter step takes him 31 centimeters aside, and the longer one 36.
test "a dodge that's a little too small still bumps the goose" {
  (step, bumps) = each((275ms, 1), (315ms, 0))
  var parade = parade_with_goose()
  hold_keys(edit parade, swerve_up, step)
  walk_to(edit parade, 7)
  expect parade.geese_startled() == bumps
}

test "the band waits for the first step, and then shoves a dawdler to the town hall" {
  var parade = Parade([petition_at(7)], [Goose { at: 5 * meter, across: 0 }], 400)
  hold_keys(edit parade, stand, 10s)
  expect parade.walker.distance == 0 and parade.band.shoves == 0
  parade.tick(walk)
  hold_keys(edit parade, stand, 20s)
  expect parade.is_over() and parade.band.shoves == 1 and parade.walker.speed == 0
}

// He takes one step, and stands until the band is pushing him.
fn pushed_along(day: Day) -> Parade {
  var parade = Parade([petition_at(50)], [], day.band_pace)
  parade.tick(walk)
  while not parade.band.is_shoving() { parade.tick(stand) }

  parade
}

test "being walked into makes a nod on Goose Fair and Lantern Night, when the band is quicker" {
  (day, widest, tenths) = each((Day.market, 9, 0), (Day.goose_fair, 22, 4), (Day.lanterns, 35, 24))
  var parade = pushed_along(day), percents = List<Int>(), nodding_ticks = 0
  for _ in 0..10 * ticks_per_second {
    parade.tick(stand)
    percents.push(parade.head.nod.percent())
    if parade.head.answer() == :approved { nodding_ticks += 1 }
  }

  expect percents.max() == widest and nodding_ticks * 10 / ticks_per_second == tenths
}

test "half a second after being walked into, he's still nodding only on Lantern Night" {
  day = each(Day.all)
  var parade = pushed_along(day)
  hold_keys(edit parade, stand, 500ms)
  expect parade.head.answer() == if day == :lanterns { :approved } else { :undecided }
}

test "a mayor who's being pushed can still sidestep, or pull ahead and stop short" {
  var swerving = pushed_along(each(Day.all))
  hold_keys(edit swerving, stand, 10s)
  var stopping = copy swerving
  hold_keys(edit swerving, Controls { sidestep: each(:up, :down) }, 400ms)
  hold_keys(edit swerving, stand, 500ms)
  hold_keys(edit stopping, walk, 600ms)
  hold_keys(edit stopping, stand, 500ms)
  expect swerving.head.answer() == :rejected and stopping.head.answer() == :approved
}
