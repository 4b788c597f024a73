// The statute book, which is worked out from all that's been decided in a term.
import ./day { Day }
import ./head { Answer }
import ./proposal { Outcome, Proposal, outcome_of }

const most_appeals = 3

pub data Decision { proposal: Proposal, day: Day, answer: Answer }

// `day` is when the proposal was first heard, and `answer` is its latest.
pub data Entry { proposal: Proposal, day: Day, answer: Answer, was_appealed: Bool }

pub fn Entry.outcome(self) -> Outcome { outcome_of(@proposal.merit, @answer) }

// The decisions are in the order that they were made.
pub fn compile(decisions: [Decision]) -> List<Entry> {
  // Every proposal that was heard is listed exactly once.
  claim every decision in decisions { result.count(it => it.proposal == decision.proposal) == 1 }

  // No entry is made up. Each has its proposal's first day and its last answer.
  claim every entry in result {
    decisions.first_where(it => it.proposal == entry.proposal)?.day == entry.day
      and decisions.last_where(it => it.proposal == entry.proposal)?.answer == entry.answer
  }

  claim every entry in result {
    entry.was_appealed == (decisions.count(it => it.proposal == entry.proposal) > 1)
  }

  // Until an entry has been appealed, its answer was given on its day.
  claim every entry in result {
    entry.was_appealed
      or decisions.last_where(it => it.proposal == entry.proposal)?.day == entry.day
  }

  // They're in the order first heard.
  claim every i in 1..result.size {
    first_heard(decisions, result[i - 1]) < first_heard(decisions, result[i])
  }

  var book = List<Entry>()
  for done, decision in decisions {
    invariant every earlier in decisions[..done] {
      book.count(it => it.proposal == earlier.proposal) == 1
    }

    invariant every entry in book {
      decisions[..done].first_where(it => it.proposal == entry.proposal)?.day == entry.day
    }

    invariant every entry in book {
      decisions[..done].last_where(it => it.proposal == entry.proposal)?.answer == entry.answer
    }

    invariant every entry in book {
      entry.was_appealed == (decisions[..done].count(it => it.proposal == entry.proposal) > 1)
    }

    invariant every entry in book {
      entry.was_appealed
        or decisions[..done].last_where(it => it.proposal == entry.proposal)?.day == entry.day
    }

    invariant every i in 0..book.size {
      every j in 0..i { book[i].proposal != book[j].proposal }
    }

    invariant every entry in book { first_heard(decisions, entry) < done }

    Decision { proposal, day, answer } = decision
    if book.find_where(it => it.proposal == proposal) is some(place) {
      book[place].answer = answer
      book[place].was_appealed = true
    } else {
      book.push(Entry { proposal, day, answer, was_appealed: false })
    }
  }

  book
}

spec fn first_heard(decisions: [Decision], entry: Entry) -> Int {
  decisions.find_where(it => it.proposal == entry.proposal) else decisions.size
}

// The entries that the next parade hears again.
pub fn appeals(book: [Entry]) -> List<Entry> {
  spec blunders = book.filter(it => it.outcome() == :blunder and not it.was_appealed)
  spec dithers = book.filter(it => it.outcome() == :dither and not it.was_appealed)
  claim result == (blunders + dithers)[..min(3, blunders.size + dithers.size)]

  // No wise decision is put at risk, and nothing is appealed twice.
  claim every entry in result {
    book.has(entry) and entry.answer != entry.proposal.merit.wise_answer and not entry.was_appealed
  }

  var found = open_to_appeal(book, :blunder) + open_to_appeal(book, :dither)
  found.truncate(most_appeals)
  found
}

fn open_to_appeal(book: [Entry], outcome: Outcome) -> List<Entry> {
  book.filter(it => it.outcome() == outcome and not it.was_appealed)
}
