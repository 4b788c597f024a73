import ./head { Answer }
import ./samples { hold, petition_at, stand, swerve_up, walk, walk_to }

fn answers(parade: Parade) -> List<Answer?> { parade.petitions.map(it => it.answer()) }

test "a stroll leaves a petition undecided, a stop approves one, and a swerve rejects one" {
  var parade = Parade([petition_at(5), petition_at(10), petition_at(20)])
  walk_to(edit parade, 8)
  expect answers(parade) == [:undecided, none, none]
  hold(edit parade, stand, 300ms)
  walk_to(edit parade, 18)
  hold(edit parade, swerve_up, 300ms)
  walk_to(edit parade, 26)
  expect answers(parade) == [:undecided, :approved, :rejected] and not parade.is_over()
  walk_to(edit parade, 27)
  expect parade.is_over()
}

test "a nod that was meant for one petition carries on to the next" {
  var parade = Parade([petition_at(6), petition_at(9), petition_at(20)])
  walk_to(edit parade, 5)
  hold(edit parade, stand, 300ms)
  walk_to(edit parade, 20)
  expect answers(parade) == [:approved, :approved, :undecided]
}

test "stopping just past a petition is too late" {
  var parade = Parade([petition_at(5)])
  walk_to(edit parade, 5)
  hold(edit parade, stand, 1s)
  expect parade.head.answer() == :approved and answers(parade) == [:undecided]
}

test "petitions that are out of order, or on the same spot, are each heard" {
  var parade = Parade([petition_at(9), petition_at(3), petition_at(9)])
  walk_to(edit parade, 7)
  hold(edit parade, swerve_up, 300ms)
  hold(edit parade, walk, 2s)
  expect answers(parade) == [:rejected, :undecided, :rejected]
}
