fn bent(nod: spring.Bend, shake: spring.Bend) -> Head {
  Head { nod: Spring { bend: nod }, shake: Spring { bend: shake } }
}

fn left_alone(head: Head, ticks: Int) -> Head {
  var later = head
  for _ in 0..ticks { later = later.after(Jolt {}) }

  later
}

test "the larger motion gives the answer, whichever way the head is bent" {
  expect bent(500_000, 499_999).answer() == :approved
  expect bent(-500_000, 300_000).answer() == :approved
  expect bent(300_000, -500_000).answer() == :rejected
}

test "an exact tie is a refusal" { expect bent(400_000, -400_000).answer() == :rejected }

test "the head is nearly still until one swing reaches 20%" {
  expect bent(199_999, 199_999).answer() == :undecided
  expect bent(199_999, 0).nod.percent() == 19
  expect bent(200_000, 0).answer() == :approved
  expect bent(200_000, 0).nod.percent() == 20
}

test "a head that's rushing through the middle of a nod is still nodding" {
  head = Head { nod: Spring { momentum: 600_000 }, shake: Spring { bend: 300_000 } }
  expect head.answer() == :approved
}

test "braking throws the head forward" {
  head = left_alone(Head {}.after(Jolt { forward: -700 }), 60)
  expect head.nod.bend > 500_000 and head.shake == Spring {}
}

test "a swing halves in three seconds, and in the end it stops" {
  head = left_alone(bent(810_000, 610_000), 720)
  expect (head.nod.percent(), head.shake.percent()) == (40, 30)
  expect left_alone(head, 12_000) == Head {}
}
