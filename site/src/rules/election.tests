import ./samples { strolled_term, term_with }

fn summary(term: Term) -> (Int, Int, Int, Ending)? {
  election = try hold(term)
  (election.approval, election.geese_startled, election.vote(), election.ending())
}

test "holding the right arrow throughout loses to a goose, but only after Polling Day" {
  expect summary(strolled_term(each(0..4))) is none
  expect summary(strolled_term(4)) == (54, 5, 49, :goose_wins)
}

test "two dithers leave a book at 96, where one goose spares the statue and two don't" {
  (geese, ending) = each((1, Ending.statue), (2, Ending.reelected))
  expect summary(term_with(dithers: 2, geese: geese)) == (96, geese, 96 - geese, ending)
}

test "a book at 82 is re-elected with two geese, and not with three" {
  expect Election { approval: 82, geese_startled: 2 }.ending() == :reelected
  expect Election { approval: 82, geese_startled: 3 }.ending() == :goose_wins
}

expect Election { approval: 3, geese_startled: 9 }.vote() == 0

test "the vote so far counts the finished parades, and ends as the result" {
  sums = [0, 1, 2, 3, 4].map(parades => {
    so_far(strolled_term(parades)).map(it => "{it.approval} - {it.geese_startled} = {it.vote()}")
      else "none"
  })

  expect sums == ["none", "40 - 0 = 40", "47 - 3 = 44", "48 - 5 = 43", "54 - 5 = 49"]
  expect so_far(strolled_term(4)) == hold(strolled_term(4))
}
