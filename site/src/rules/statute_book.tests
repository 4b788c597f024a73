import ./proposal { Merit }
import ./samples { petition_at }

// Its plea is its number.
fn decision(number: Int, merit: Merit, answer: Answer, day: Day = :market) -> Decision {
  Decision { proposal: petition_at(number, merit: merit).proposal, day, answer }
}

fn pleas(entries: [Entry]) -> Text { entries.map(it => it.proposal.plea).join(" ") }

test "an appeal's answer replaces the first, even if it's worse, and the entry keeps its place" {
  book = compile([
    decision(1, :bad, :undecided),
    decision(2, :good, :approved),
    decision(3, :good, :rejected, day: :goose_fair),
    decision(1, :bad, :approved, day: :goose_fair),
  ])
  expect book.map(it => "{it.proposal.plea} {it.day.name} {it.answer.name}")
    == ["1 market approved", "2 market approved", "3 goose_fair rejected"]
  expect pleas(appeals(book)) == "3"
}

test "blunders are appealed before dithers, each in the book's order, and only three in all" {
  book = compile([
    decision(1, :good, :undecided),
    decision(2, :thorny, :undecided),
    decision(3, :thorny, :rejected),
    decision(4, :bad, :undecided),
    decision(5, :bad, :rejected),
    decision(6, :bad, :approved),
  ])
  expect pleas(appeals(book)) == "3 6 1"
  expect pleas(appeals(book[..2])) == "1" and appeals([]) == []
}

type Number = Int where 1 <= it <= 5

test "the book is in the order first heard" (heard: List<(Number, Answer)>) {
  book = compile(heard.map(((number, answer)) => decision(number, :good, answer)))
  var in_order = Set<Text>()
  for (number, _) in heard { in_order.add("{number}") }

  var expected = List<Text>()
  for plea in in_order { expected.push(plea) }

  expect pleas(book) == expected.join(" ")
}
