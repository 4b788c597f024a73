// Every parade of a term can be walked without a mistake or a startled goose.
import random
import ./day { Day }
import ./parade { Parade }
import ./postbag { Postbag }
import ./proposal { Merit }
import ./samples { hold_keys, sample_appeal, stand, swerve_up, walk }
import ./units { meter }
import ./walker { Controls }

const swerve_down = Controls { is_walking: true, sidestep: :down }

// The keys change no more often than a person could change them.
pub const beat = 400ms

// A parade so far, and what was held for each beat of it.
pub data Attempt { parade: Parade, moves: List<Controls> = [] }

fn Attempt.make(edit self, move: Controls) {
  hold_keys(edit @parade, move, beat)
  @moves.push(move)
}

// Plays at random up to each petition in turn, and backs up after a mistake or a goose.
pub fn search(attempt: Attempt, petitions: Int, edit generator: random.Rng) -> Attempt? {
  position = attempt.parade.petitions.count(it => it.heard is not none)
  if position == petitions { return attempt }
  for _ in 0..20 {
    var later = attempt
    while later.parade.petitions[position].heard is none {
      is_fidgeting = generator.chance(0.15)
      later.make(
        if is_fidgeting { [stand, swerve_up, swerve_down][generator.below(3)] } else { walk }
      )
    }

    if later.parade.petitions[position].outcome() != :wise { continue }
    if later.parade.geese_startled() > 0 { continue }

    // A wilder swing wouldn't settle in time for a trap on appeal.
    if max(later.parade.head.nod.percent(), later.parade.head.shake.percent()) > 70 { continue }
    if search(later, petitions, edit generator) is some(found) { return found }
  }

  none
}

// Does as the clerk would advise for this merit, two meters before the line. The head doesn't know
// what's on a placard, so one parade can stand for every order of proposals.
fn pass_as(merit: Merit, parade: Parade) -> Parade {
  var later = parade
  position = parade.petitions.count(it => it.heard is not none)
  while later.petitions[position].at - later.walker.distance > 2 * meter {
    hold_keys(edit later, walk, beat)
  }

  match merit {
    :good => hold_keys(edit later, stand, beat)
    :bad =>
      hold_keys(edit later, if later.walker.across < 0 { swerve_down } else { swerve_up }, beat)
    :thorny => {}
  }

  while later.petitions[position].heard is none { later.tick(walk) }

  if later.petitions[position].answer() != merit.wise_answer { panic("that was a mistake") }
  if later.geese_startled() > 0 { panic("a goose was startled") }
  later
}

// Tries every order of these merits, and then every run of appeals. Returns how many there were.
fn count_flawless(parade: Parade, merits: [Merit]) -> Int {
  if parade.next_petition() is none { return 1 }
  var count = 0
  for merit in Merit.all {
    var rest: List<Merit> = merits
    if not merits.is_empty() { _ = rest.remove(merits.find(merit) else continue) }
    count += count_flawless(pass_as(merit, parade), rest)
  }

  count
}

// A parade with fewer appeals is the same as far as it goes.
fn with_three_appeals(day: Day) -> Parade {
  var postbag = Postbag(1)
  appeals = List.filled(3, sample_appeal)
  Parade(day.petitions(day.draw(edit postbag), appeals), day.geese(), day.band_pace)
}

test "the first three routes can be walked flawlessly, whatever is on appeal" {
  day = each(Day.market, :goose_fair, :lanterns)
  var generator = random.new(1)
  start = Attempt { parade: with_three_appeals(day) }
  found = search(start, day.merits().size, edit generator) else panic("there's no way through")
  expect day.geese().all(goose => goose.at < found.parade.walker.distance)
  expect count_flawless(found.parade, []) == 27
}

test "Polling Day can be walked flawlessly in each of its 560 orders, whatever is on appeal" {
  set_time_limit(120s)
  expect count_flawless(with_three_appeals(:polling), Day.polling.merits()) == 560 * 27
}
