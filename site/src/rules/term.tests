import ./head { Answer }
import ./proposal { Merit }
import ./samples { decide, next_parade, plea, strolled_term, walk, walk_to }
import ./units { meter }

fn stroll(term: Term) -> Minutes {
  var parade = next_parade(term)
  while not parade.is_over() { parade.tick(walk) }

  minutes_of(term.next_day() else panic("the term is over"), parade) else panic("it's over")
}

fn appeals(term: Term) -> List<(Text, Int)> {
  next_parade(term).petitions
    .filter(it => it.appeal_against is not none)
    .map(it => (it.proposal.plea, it.at / meter))
}

test "holding the right arrow brings three appeals to each later parade, and fills the book" {
  var term = Term(1)
  expect appeals(term) == [] and term.enter(stroll(term)) and term.book().size == 6
  expect appeals(term)
    == [(plea(term, :market, 1), 70), (plea(term, :market, 2), 80), (plea(term, :market, 3), 90)]
  expect next_parade(term).length == 97 * meter

  expect term.enter(stroll(term)) and term.book().size == 14
  expect appeals(term) == [
    (plea(term, :goose_fair, 2), 74),
    (plea(term, :goose_fair, 8), 84),
    (plea(term, :market, 4), 94),
  ]

  expect term.enter(stroll(term)) and term.book().size == 25
  expect appeals(term) == [
    (plea(term, :lanterns, 6), 90),
    (plea(term, :lanterns, 8), 100),
    (plea(term, :market, 5), 110),
  ]

  expect term.enter(stroll(term)) and term.book().size == 33 and term.next_parade() is none
  expect term == strolled_term(4)
}

test "a parade doesn't count short of the town hall, twice, or in another term" {
  var term = Term(1), other = Term(2), parade = next_parade(term)
  walk_to(edit parade, 56)
  expect minutes_of(:market, parade) is none
  minutes = stroll(term)
  expect term.enter(minutes) and not term.enter(minutes) and term == strolled_term(1)
  expect not other.enter(minutes) and other == Term(2)
}

test "a wise term has no appeals, and no proposal comes up twice in it" (seed: Int) {
  var term = Term(seed)
  for _ in Day.all { decide(edit term) }

  expect term.finished.map(it => it.decisions.size) == [6, 8, 11, 8]
  expect Set.of(term.decisions().map(it => it.proposal.plea)).size == 33
}

test "any merit may stand at any of Polling Day's places" {
  var seen = Set<(Int, Merit)>()
  for seed in 0..50 {
    for place, proposal in Term(seed).agenda[Int(Day.polling)] { seen.add((place, proposal.merit)) }
  }

  expect seen.size == 8 * 3
}

// A slow model of the book, which is written from README.md's rules.
data Line { day: Day, wise: Answer, answer: Answer, hearings: Int = 1 }

fn expected_appeals(book: Map<Text, Line>) -> List<Text> {
  var blunders = List<Text>(), dithers = List<Text>()
  for name, line in book {
    if line.hearings > 1 or line.answer == line.wise { continue }
    if line.answer == :undecided { dithers.push(name) } else { blunders.push(name) }
  }

  all = blunders + dithers
  all[..min(3, all.size)]
}

test "the book and the appeals match a slow model" (seed: Int, slips: List<(u8, Answer)>) {
  var term = Term(seed), model = Map<Text, Line>(), heard = 0
  for day in Day.all {
    expect appeals(term).map(it => it.0) == expected_appeals(model)
    var letters = ""
    for Petition { proposal, appeal_against, .. } in next_parade(term).petitions {
      expect appeal_against.map(it => (it.day, it.answer))
        == model.get(proposal.plea).map(it => (it.day, it.answer))
      wise = proposal.merit.wise_answer
      answer = slips.first_where(it => Int(it.0) % 42 == heard)?.1 else wise
      edit line = model.get_or_insert(proposal.plea, Line { day, wise, answer, hearings: 0 })
      line.answer = answer
      line.hearings += 1
      letters.add(answer.name[..1])
      heard += 1
    }

    decide(edit term, letters: letters)
    expect term.book().map(it => (it.proposal.plea, it.day, it.answer))
      == model.map((name, line) => (name, line.day, line.answer))
    expect model.all((_, line) => line.hearings <= 2)
  }
}
