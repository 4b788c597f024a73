// Sample parades and terms, and ways to move them on without a page.
import ./day { Day }
import ./head { Answer, Head }
import ./parade { Parade }
import ./petition { Petition }
import ./proposal { Merit, Proposal }
import ./statute_book { Decision }
import ./term { Minutes, Term }
import ./units { meter, ticks_per_second }
import ./walker { Controls, Walker }

pub const stand = Controls {}
pub const walk = Controls { is_walking: true }
pub const swerve_up = Controls { is_walking: true, sidestep: :up }

// Its plea and headlines are named for where it stands, as in "12 approved".
pub fn petition_at(meters: Int, merit: Merit = :good) -> Petition {
  proposal = Proposal {
    merit,
    petitioner: "someone",
    plea: "{meters}",
    if_approved: "{meters} approved",
    if_rejected: "{meters} rejected",
    if_undecided: "{meters} undecided",
  }

  Petition { proposal, at: meters * meter }
}

pub const sample_appeal = Decision {
  proposal: petition_at(1).proposal,
  day: :market,
  answer: :undecided,
}

// It has no geese, and a band that's too slow to matter.
pub fn quiet_parade(petitions: [Petition]) -> Parade { Parade(petitions, [], 1) }

pub fn hold_keys(edit parade: Parade, controls: Controls, time: Duration) {
  for _ in 0..time.ms() * ticks_per_second / 1000 { parade.tick(controls) }
}

pub fn walk_to(edit parade: Parade, meters: Int) {
  while parade.walker.distance < meters * meter { parade.tick(walk) }
}

// The mayor by himself, who can be put anywhere on an empty road.
pub data Figure { walker: Walker = Walker {}, head: Head = Head {} }

pub fn Figure.hold_keys(edit self, controls: Controls, time: Duration) {
  for _ in 0..time.ms() * ticks_per_second / 1000 {
    walker = @walker.after(controls)
    @head = @head.after(walker.jolt_since(@walker))
    @walker = walker
  }
}

pub fn next_parade(term: Term) -> Parade { term.next_parade() else panic("the term is over") }

// Enters the next parade without walking it. Each letter answers one petition: a for approved, r
// for rejected, u for undecided and w for whatever is wise. Any petitions after them are wise too.
pub fn decide(edit term: Term, letters: Str = "", geese: Int = 0) {
  day = term.next_day() else panic("the term is over")
  var decisions = List<Decision>()
  for place, Petition { proposal, .. } in next_parade(term).petitions {
    given = Answer.all.first_where(it => letters.bytes.get(place) == it.name[0])
    decisions.push(Decision { proposal, day, answer: given else proposal.merit.wise_answer })
  }

  if not term.enter(Minutes { decisions, geese_startled: geese }) { panic("they were refused") }
}

// Holding the right arrow throughout gives these answers, and startles these geese.
const strolls: List<(Text, Int)> = [
  ("uuuuuu", 0), ("aauuuuaauuu", 3), ("uuuuuaaauuuuuu", 2), ("uuuuuuuuuuu", 0),
]

pub fn strolled_term(parades: Int) -> Term {
  var term = Term(1)
  for (letters, geese) in strolls[..parades] { decide(edit term, letters: letters, geese: geese) }

  term
}

// A finished term. Market Day's first petitions are left undecided, on appeal too, and all else is
// wise.
pub fn term_with(dithers: Int = 0, geese: Int = 0) -> Term {
  var term = Term(1)
  decide(edit term, letters: "u".repeat(dithers))
  decide(edit term, letters: "w".repeat(8) + "u".repeat(dithers), geese: geese)
  decide(edit term)
  decide(edit term)
  term
}

// `number` is its place on the route, counting from 1 as the paper does.
pub fn plea(term: Term, day: Day, number: Int) -> Text { term.agenda[Int(day)][number - 1].plea }
