// A proposal that's being held up beside the route.
import ./head { Answer, Head }
import ./proposal { Outcome, Proposal, outcome_of }
import ./statute_book { Decision }

// A distance along the route. Nothing stands on the starting line or behind it.
pub type Along = Int where it > 0

// An appeal has the decision that it's against. `heard` is the head as it was when the mayor
// passed.
pub data Petition {
  proposal: Proposal,
  at: Along,
  appeal_against: Decision? = none,
  heard: Head? = none,
}

pub fn Petition.answer(self) -> Answer? {
  claim if @heard is some(head) { result == head.answer() } else { result is none }

  @heard.map(head => head.answer())
}

pub fn Petition.outcome(self) -> Outcome? { outcome_of(@proposal.merit, try @answer()) }
