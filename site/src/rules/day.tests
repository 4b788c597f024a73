test "no proposal comes up twice in a whole carnival" (seed: Int) {
  var postbag = Postbag(seed), pleas = Set<Text>()
  for day in Day.all {
    for it in day.parade(edit postbag).petitions { pleas.add(it.proposal.plea) }
  }

  expect pleas.size == 6 + 8 + 11 + 8
}

test "Polling Day has a petition every 10 meters, no geese, and Goose Fair's band" {
  var postbag = Postbag(1)
  parade = Day.polling.parade(edit postbag)
  expect parade.petitions.map(it => it.at / meter) == [10, 20, 30, 40, 50, 60, 70, 80]
  expect Merit.all.map(merit => parade.petitions.count(it => it.proposal.merit == merit))
    == [3, 3, 2]
  expect parade.geese.is_empty() and parade.band.pace == Day.goose_fair.band_pace
}

test "each single parade leads on to the next, and none to Polling Day" {
  expect single_days == [:market, :goose_fair, :lanterns] and last_day == :polling
  expect Day.all.map(day => day.next_single()) == [:goose_fair, :lanterns, none, none]
}
