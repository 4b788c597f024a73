import ./samples { decide, strolled_term }

fn read(text: Str) -> Term? { (try json.try_decode<TermRecord>(text)).term() }

type Geese = Int where 0 <= it <= 5

test "a term is read back as it was saved" (seed: Int, answers: List<Answer>, geese: Geese) {
  var term = Term(seed)
  letters = answers.map(it => it.name[..1]).join("")
  for startled in [0, geese, geese, 0] {
    expect read(json.encode(TermRecord(term))) == term
    decide(edit term, letters: letters, geese: startled)
  }

  expect read(json.encode(TermRecord(term))) == term
}

test "a record that's cut off anywhere counts as none" {
  text = json.encode(TermRecord(strolled_term(2)))
  for size in 0..text.size { expect read(text.first_bytes(size)) is none }
}

type Damage =
  | unknown_proposal
  | unknown_decision
  | repeated_proposal
  | wrong_merit
  | short_route
  | long_route
  | missing_day
  | missing_decision
  | missing_parade
  | repeated_parade
  | fifth_parade
  | answer_that_needs_no_appeal
  | negative_geese
  | too_many_geese

test "a record that no play could have made counts as none" {
  damage = each(Damage.all)
  var record = TermRecord(strolled_term(if damage == :fifth_parade { 4 } else { 2 }))
  expect record.term() is not none
  match damage {
    :unknown_proposal => record.agenda[3][0] = "Abolish Mondays"
    :unknown_decision => record.finished[0].decisions[5].plea = "Abolish Mondays"
    :repeated_proposal => record.agenda[2][1] = record.agenda[0][0]
    :wrong_merit => record.agenda[2].swap(0, 1)
    :short_route => record.agenda[3].truncate(7)
    :long_route => record.agenda[3].push(record.agenda[2].remove(0))
    :missing_day => record.agenda.truncate(3)
    :missing_decision => record.finished[1].decisions.truncate(10)
    :missing_parade => _ = record.finished.remove(0)
    :repeated_parade => record.finished.push(record.finished[1])
    :fifth_parade => record.finished.push(record.finished[3])
    :answer_that_needs_no_appeal => record.finished[0].decisions[0].answer = :approved
    :negative_geese => record.finished[1].geese_startled = -1
    :too_many_geese => record.finished[1].geese_startled = 6
  }

  expect record.term() is none
}

// The game saved this after Goose Fair, before it had a Court of Appeal.
const old_term: [u8] = embed "old_term.json"

test "a term that an earlier version saved goes on as it was" {
  expect read(old_term.utf8_lossy()) == strolled_term(2)
}
