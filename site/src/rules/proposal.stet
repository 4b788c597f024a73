// What a petition asks for, and what the town thinks of each answer to it.
import ./head { Answer }
import ./law { Law }

// On a thorny question, either side would make enemies.
pub table Merit | wise_answer: Answer {
  good          | :approved
  bad           | :rejected
  thorny        | :undecided
}

// The last three fields are the next morning's headline for each answer.
pub data Proposal {
  merit: Merit,
  petitioner: Text,
  plea: Text,
  law: Law? = none,  // A trap makes no law.
  if_approved: Text,
  if_rejected: Text,
  if_undecided: Text,
}

pub fn Proposal.headline(self, answer: Answer) -> Str {
  match answer {
    :approved => @if_approved
    :rejected => @if_rejected
    :undecided => @if_undecided
  }
}

// `points` is the approval rating that a mayor would have if every decision went that way.
pub table Outcome | points: Int {
  blunder         | 0
  dither          | 40
  wise            | 100
}

pub table outcome_of(merit: Merit, answer: Answer) -> Outcome {
  :good   | :approved  => :wise
  :bad    | :rejected  => :wise
  :thorny | :undecided => :wise
  _       | :undecided => :dither
  _       | _          => :blunder
}

// The clerk's advice is never wrong.
claim every merit: Merit {
  every answer: Answer {
    (outcome_of(merit, answer) == :wise) == (answer == merit.wise_answer)
  }
}

// The mayor's approval in percent. It's rounded down, so only a faultless record gets 100.
pub fn approval_for(outcomes: [Outcome]) -> Int {
  claim 0 <= result <= 100
  claim (result == 100) == every outcome in outcomes { outcome == :wise }

  if outcomes.is_empty() { return 100 }
  outcomes.sum(outcome => outcome.points) / outcomes.size
}
