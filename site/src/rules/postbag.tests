import ./head { Answer }
import ./law { Law }

test "no proposal comes up again until all the others of its merit have" (seed: Int, merit: Merit) {
  var bag = Postbag(seed)
  var pleas = Set<Text>()
  count = proposals.all.count(it => it.merit == merit)
  for _ in 0..count {
    drawn = bag.draw(merit)
    expect drawn.merit == merit
    pleas.add(drawn.plea)
  }

  expect pleas.size == count
  expect pleas.has(bag.draw(merit).plea)
}

test "no two proposals share a plea or a headline" {
  var lines = Set<Text>()
  for it in proposals.all {
    lines.add(it.plea)
    for answer in Answer.all { lines.add(it.headline(answer)) }
  }

  expect lines.size == 4 * proposals.all.size
}

test "each good or bad proposal has a law of its own, and no trap has one" {
  expect proposals.all.all(it => (it.law is none) == (it.merit == :thorny))
  expect proposals.all.filter_map(it => it.law) == Law.all
  expect Set.of(Law.all.map(law => copy law.caption)).size == Law.all.size
}
