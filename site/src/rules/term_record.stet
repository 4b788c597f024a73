// A term as it's saved. A proposal is named by its plea, so rewording one ends any term that has
// it.
import json { Json }
import ./head { Answer }
import ./proposal { Proposal }
import ./proposals
import ./statute_book { Decision }
import ./term { Minutes, Term }

pub type TermRecord { agenda: List<List<Text>>, finished: List<ParadeRecord> }
pub TermRecord is Json

data ParadeRecord { decisions: List<DecisionRecord>, geese_startled: Int }
data DecisionRecord { plea: Text, answer: Answer }

pub fn TermRecord.new(term: Term) -> TermRecord {
  TermRecord {
    agenda: term.agenda.map(day => day.map(proposal => proposal.plea)),
    finished: term.finished.map(minutes => ParadeRecord {
      decisions: minutes.decisions.map(it => DecisionRecord {
        plea: it.proposal.plea,
        answer: it.answer,
      }),
      geese_startled: minutes.geese_startled,
    }),
  }
}

// Serves the term again, so that a record which no play could have made is found out, and is none.
pub fn TermRecord.term(self) -> Term? {
  var agenda = List<List<Proposal>>()
  for pleas in @agenda {
    var day = List<Proposal>()
    for plea in pleas { day.push(try proposal_for(plea)) }

    agenda.push(day)
  }

  var term = try Term.with_agenda(agenda)
  for parade in @finished {
    day = try term.next_day()
    var decisions = List<Decision>()
    for it in parade.decisions {
      decisions.push(Decision { proposal: try proposal_for(it.plea), day, answer: it.answer })
    }

    if not term.enter(Minutes { decisions, geese_startled: parade.geese_startled }) { return none }
  }

  term
}

fn proposal_for(plea: Str) -> Proposal? { proposals.all.first_where(it => it.plea == plea) }
