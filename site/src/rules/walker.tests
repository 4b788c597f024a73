import ./head { Head }
import ./samples { Figure, stand, walk }

test "setting off never counts as a nod" {
  var figure = Figure {}
  for _ in 0..120 {
    figure.hold_keys(walk, 25ms)
    expect figure.head.answer() == :undecided
  }

  expect figure.walker.speed == top_speed
}

test "one stop keeps him nodding for four seconds" {
  var figure = Figure {}
  figure.hold_keys(walk, 3s)
  figure.hold_keys(stand, 4s)
  expect figure.head.answer() == :approved and figure.head.shake.percent() == 0
  figure.hold_keys(stand, 1s)
  expect figure.head.answer() == :undecided
}

test "a sidestep of any length from the middle shakes the head" {
  var figure = Figure {}
  figure.hold_keys(Controls { sidestep: each(:up, :down) }, each(100ms, 250ms, 400ms, 550ms, 1s))
  figure.hold_keys(stand, 500ms)
  expect figure.head.answer() == :rejected and figure.head.nod.percent() == 0
}

test "leaning on the curb doesn't move the head" {
  var figure = Figure { walker: Walker { across: curb } }
  for _ in 0..5 {
    figure.hold_keys(Controls { sidestep: :down }, 400ms)
    figure.hold_keys(stand, 400ms)
  }

  expect figure.head == Head {}
}

fn shake_after_two_sidesteps(pause: Duration) -> Int {
  var figure = Figure {}
  figure.hold_keys(Controls { sidestep: :up }, 300ms)
  figure.hold_keys(stand, pause)
  figure.hold_keys(Controls { sidestep: :down }, 300ms)
  figure.hold_keys(stand, 200ms)
  figure.head.shake.percent()
}

test "stepping straight back widens a shake, and stepping back half a beat later calms it" {
  expect shake_after_two_sidesteps(100ms) > 90
  expect shake_after_two_sidesteps(500ms) < 20
}

// The pause dialog gives this as a tip.
test "braking as the head tips forward widens a nod, and braking as it tips back calms one" {
  momentum = each(500_000, -500_000)
  var figure = Figure { walker: Walker { speed: top_speed } }
  figure.head.nod.momentum = momentum
  figure.hold_keys(stand, 200ms)
  expect if momentum > 0 { figure.head.nod.percent() > 90 } else { figure.head.nod.percent() < 30 }
}
