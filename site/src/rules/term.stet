// A term in office: four parades in order, and all that's been decided in them.
import random
import ./day { Day }
import ./law { Law }
import ./parade { Parade }
import ./petition { Petition }
import ./postbag { Postbag }
import ./proposal { Proposal }
import ./statute_book { Decision, Entry }

// What counts from a parade that has reached the town hall.
pub data Minutes { decisions: List<Decision>, geese_startled: Int }

pub fn minutes_of(day: Day, parade: Parade) -> Minutes? {
  // Nothing counts short of the town hall. From there on, every petition does, with the answer that
  // his head gave it.
  claim (result is none) == not parade.is_over()
  claim if result is some(minutes) {
    minutes.geese_startled == parade.geese.count(goose => goose.startled_at is not none)
      and minutes.decisions.size == parade.petitions.size
      and every place, petition in parade.petitions {
        petition.heard is some(head)
          and minutes.decisions[place]
            == Decision { proposal: petition.proposal, day, answer: head.answer() }
      }
  }

  if not parade.is_over() { return none }
  var decisions = List<Decision>()
  for petition in parade.petitions {
    decisions.push(Decision { proposal: petition.proposal, day, answer: try petition.answer() })
  }

  Minutes { decisions, geese_startled: parade.geese_startled() }
}

// Both lists are in the order of the days. The agenda has each day's ordinary proposals, which are
// drawn at the outset, so that a parade that's left comes again as it was.
pub type Term { pub readonly agenda: List<List<Proposal>>, pub readonly finished: List<Minutes> }
  claim @finished.size <= Day.all.size
  // No parade counts twice, or out of its turn.
  claim every turn, minutes in @finished {
    every decision in minutes.decisions { Int(decision.day) == turn }
  }
  claim every minutes in @finished { minutes.geese_startled >= 0 }
  // Nothing changes the proposals to come.
  claim every method { @agenda == old @agenda }

pub fn Term.new(seed: Int) -> Term {
  claim result.finished.is_empty()

  var postbag = Postbag(seed)
  var agenda = Day.all.map(day => day.draw(edit postbag))
  var generator = random.stream(seed, 1)
  for day in Day.all { day.arrange(edit agenda[Int(day)], edit generator) }

  Term { agenda, finished: [] }
}

// Returns none unless a new term could have drawn this agenda.
pub fn Term.with_agenda(take agenda: List<List<Proposal>>) -> Term? {
  if agenda.size != Day.all.size or not Day.all.all(day => day.fits(agenda[Int(day)])) {
    return none
  }

  pleas = agenda.flat_map(proposals => proposals.map(it => it.plea))
  if Set.of(pleas).size < pleas.size { return none }
  Term { agenda, finished: [] }
}

// This is none once he has only the voters left to face.
pub fn Term.next_day(self) -> Day? { Day.all.get(@finished.size) }

pub fn Term.decisions(self) -> List<Decision> { @finished.flat_map(minutes => minutes.decisions) }

pub fn Term.book(self) -> List<Entry> {
  // It lists every proposal of the finished parades exactly once, with its last answer.
  claim every minutes in @finished {
    every decision in minutes.decisions {
      result.count(it => it.proposal == decision.proposal) == 1
    }
  }

  spec in_order = @finished.flat_map(minutes => minutes.decisions)
  claim every entry in result {
    in_order.last_where(it => it.proposal == entry.proposal)?.answer == entry.answer
  }

  statute_book.compile(@decisions())
}

pub fn Term.laws(self) -> List<Law> {
  claim every law: Law {
    result.has(law)
      == any entry in @book() { entry.proposal.law == law and entry.answer == :approved }
  }

  @book().filter(entry => entry.answer == :approved).filter_map(entry => entry.proposal.law)
}

// An appeal is against the book's answer to that same proposal. It's also the last decision that
// was really made on it, so no paper can put an answer on the wrong day.
pub spec fn Term.is_true_to_book(self, petition: Petition) -> Bool {
  earlier = petition.appeal_against else return true
  is_in_book = any entry in @book() {
    entry.proposal == petition.proposal
      and entry.answer == earlier.answer
      and entry.day == earlier.day
  }

  is_in_book and @decisions().last_where(it => it.proposal == petition.proposal) == earlier
}

fn Term.petitions_for(self, day: Day) -> List<Petition> {
  claim every petition in result { @is_true_to_book(petition) }

  // Each has been heard only once, so the book's answer was given on the book's day.
  appeals = statute_book.appeals(@book()).map(entry => {
    Decision { proposal: entry.proposal, day: entry.day, answer: entry.answer }
  })

  day.petitions(@agenda[Int(day)], appeals)
}

pub fn Term.next_parade(self) -> Parade? {
  claim if result is some(parade) {
    every petition in parade.petitions { @is_true_to_book(petition) }
  }

  day = try @next_day()
  Parade(@petitions_for(day), day.geese(), day.band_pace)
}

// Whether these could be the minutes of the next unfinished parade.
fn Term.is_awaiting(self, minutes: Minutes) -> Bool {
  day = @next_day() else return false
  minutes.decisions.all(it => it.day == day)
    and minutes.decisions.map(it => it.proposal) == @petitions_for(day).map(it => it.proposal)
    and 0 <= minutes.geese_startled <= day.geese().size
}

// Returns false for a parade that has been entered already, or that's from another term.
pub fn Term.enter(edit self, minutes: Minutes) -> Bool {
  claim result == old @is_awaiting(minutes)
  claim @finished == if result { old @finished + [minutes] } else { old @finished }
  claim if any decision in minutes.decisions { Int(decision.day) < old @finished.size } {
    not result
  }

  if not @is_awaiting(minutes) { return false }
  @finished.push(minutes)
  true
}
