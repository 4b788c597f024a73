// A proposal that's being held up beside the route.
import ./head { Answer, Head }
import ./proposal { Outcome, Proposal, outcome_of }

// A distance along the route. Nothing stands on the starting line or behind it.
pub type Along = Int where it > 0

// `heard` is the head as it was when the mayor passed.
pub data Petition { proposal: Proposal, at: Along, is_appeal: Bool = false, heard: Head? = none }

pub fn Petition.answer(self) -> Answer? {
  claim if @heard is some(head) { result == head.answer() } else { result is none }

  @heard.map(head => head.answer())
}

pub fn Petition.outcome(self) -> Outcome? { outcome_of(@proposal.merit, try @answer()) }
