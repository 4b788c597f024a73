// The count that ends a term, and how it would go before then.
import ./proposal { approval_for }
import ./term { Term }

pub type Ending = statue | reelected | goose_wins

// Other files can only get one from `hold` or `so_far`. `approval` is the statute book's.
pub type Election { pub readonly approval: Int, pub readonly geese_startled: Int }
  claim 0 <= @approval <= 100 and @geese_startled >= 0

// There's no election until Polling Day is over.
pub fn hold(term: Term) -> Election? {
  claim (result is none) == (term.finished.size < 4)
  claim if result is some(election) {
    election.approval == approval_for(term.book().map(entry => entry.outcome()))
      and election.geese_startled == term.finished.sum(minutes => minutes.geese_startled)
  }

  if term.next_day() is not none { return none }
  count_votes(term)
}

// How an election would go today. An empty book has nothing to vote on.
pub fn so_far(term: Term) -> Election? {
  claim (result is none) == term.book().is_empty()
  claim if result is some(election) {
    election.approval == approval_for(term.book().map(entry => entry.outcome()))
      and election.geese_startled == term.finished.sum(minutes => minutes.geese_startled)
  }

  // Once Polling Day is over, the book never tells him anything but the result.
  claim if term.finished.size == 4 and result is not none { result == hold(term) }

  if term.book().is_empty() { return none }
  count_votes(term)
}

fn count_votes(term: Term) -> Election {
  Election {
    approval: approval_for(term.book().map(entry => entry.outcome())),
    geese_startled: term.finished.sum(minutes => minutes.geese_startled),
  }
}

pub fn Election.vote(self) -> Int {
  claim result == if @geese_startled > @approval { 0 } else { @approval - @geese_startled }
  claim 0 <= result <= @approval

  max(0, @approval - @geese_startled)
}

pub fn Election.ending(self) -> Ending {
  claim (result == :statue) == (@approval - @geese_startled >= 95)
  claim (result == :goose_wins) == (@approval - @geese_startled < 80)

  match @vote() {
    95..=100 => :statue
    80..=94 => :reelected
    else => :goose_wins
  }
}
