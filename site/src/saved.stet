// What the browser remembers from one visit to the next.
import json { Json }
import storage
import ./rules/day { Day }
import ./rules/term { Minutes, Term }
import ./rules/term_record { TermRecord }

pub type Approval = Int where 0 <= it <= 100

// The approval ratings are kept under each day's name. They're plain Ints, or one that's out of
// range would make all of them unreadable.
data Records { best_approval: Map<Text, Int> = Map() }
Records is Json

fn Records.best(self, day: Day) -> Approval? {
  spec kept = @best_approval.get(day.name)
  claim if kept is some(number) and 0 <= number <= 100 { result == number } else { result is none }

  Approval.of(try @best_approval.get(day.name))
}

fn Records.record(edit self, day: Day, approval: Approval) {
  // A rating replaces a worse one, or one that doesn't count, and other days keep theirs.
  claim @best(day) == if old @best(day) is some(best) and best > approval { best } else { approval }
  claim every other: Day { other == day or @best(other) == old @best(other) }

  @best_approval[day.name] = max(approval, @best(day) else 0)
}

data UncheckedRecords { best_approval: Map<Text, json.RawJson> = Map() }
UncheckedRecords is Json

// A rating that isn't an Int, such as 100.5, is left out, so that the others can still be read.
fn read_records(text: Str) -> Records? {
  if json.try_decode<Records>(text) is some(whole) { return whole }
  var readable = Records {}
  for name, rating in (try json.try_decode<UncheckedRecords>(text)).best_approval {
    if json.try_decode<Int>(rating.text()) is some(number) { readable.best_approval[name] = number }
  }

  readable
}

live records = storage.slot("records", Records {}, from_text: read_records)

pub fn best_approval(day: Day) -> Approval? { @records.value.best(day) }

pub fn record_approval(day: Day, approval: Approval) {
  @records.change(it => it.record(day, approval))
}

// This has a slot of its own, so that damage to it costs no rating.
live term_slot = storage.slot<TermRecord?>("term", none)

pub live current_term = @term_slot.value?.term()

// Another tab may have begun one a moment ago, which is then the one to serve.
pub fn begin_term(seed: Int) {
  @term_slot.change(it => if it?.term() is none { it = TermRecord(Term(seed)) })
}

pub fn enter_parade(minutes: Minutes) {
  @term_slot.change(it => {
    var newest = it?.term() else return
    if newest.enter(minutes) { it = TermRecord(newest) }
  })
}

// A term that another tab has begun in this one's place is left alone.
pub fn forget_term(term: Term) {
  @term_slot.change(it => if it?.term()?.agenda == term.agenda { it = none })
}

live mute_setting = storage.slot("muted", false)
pub live is_muted = @mute_setting.value

pub fn toggle_sound() { @mute_setting.set(not @is_muted) }
