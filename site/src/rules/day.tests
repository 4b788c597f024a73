import random
import ./samples { hold, stand, swerve_up, walk }
import ./walker { Controls }

const swerve_down = Controls { is_walking: true, sidestep: :down }

// Plays at random up to a petition, changing keys no more often than a person could.
fn wander_to(parade: Parade, position: Int, edit generator: random.Rng) -> Parade {
  var later = parade
  while later.petitions[position].heard is none {
    is_fidgeting = generator.chance(0.15)
    move = if is_fidgeting { [stand, swerve_up, swerve_down][generator.below(3)] } else { walk }
    hold(edit later, move, 400ms)
  }

  later
}

fn can_be_perfect(parade: Parade, position: Int, edit generator: random.Rng) -> Bool {
  if position == parade.petitions.size { return true }
  for _ in 0..20 {
    later = wander_to(parade, position, edit generator)
    heard = later.petitions[position]
    is_wise = heard.answer() == heard.proposal.merit.wise_answer
    if is_wise and can_be_perfect(later, position + 1, edit generator) { return true }
  }

  false
}

test "every parade can be walked without a mistake" {
  var postbag = Postbag(1), generator = random.new(1)
  expect can_be_perfect(each(Day.all).parade(edit postbag), 0, edit generator)
}

test "no proposal comes up twice in a whole carnival" (seed: Int) {
  var postbag = Postbag(seed), pleas = Set<Text>()
  for day in Day.all {
    for it in day.parade(edit postbag).petitions { pleas.add(it.proposal.plea) }
  }

  expect pleas.size == 6 + 8 + 11 + 8
}

test "Polling Day has a petition every 10 meters, no geese, and Goose Fair's band" {
  var postbag = Postbag(1)
  parade = Day.polling.parade(edit postbag)
  expect parade.petitions.map(it => it.at / meter) == [10, 20, 30, 40, 50, 60, 70, 80]
  expect Merit.all.map(merit => parade.petitions.count(it => it.proposal.merit == merit))
    == [3, 3, 2]
  expect parade.geese.is_empty() and parade.band.pace == Day.goose_fair.band_pace
}
