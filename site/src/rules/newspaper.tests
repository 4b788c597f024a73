import ./proposal { Merit }
import ./samples { hold_keys, petition_at, quiet_parade, sample_appeal, stand, swerve_up, walk_to }
import ./units

test "the paper leads with the blunders, and otherwise keeps the order of the route" {
  var parade = quiet_parade([
    petition_at(3, merit: :thorny),
    petition_at(4, merit: :good),
    petition_at(7, merit: :good),
    petition_at(8, merit: :bad),
    petition_at(20, merit: :bad),
    petition_at(21, merit: :thorny),
  ])
  walk_to(edit parade, 6)
  hold_keys(edit parade, stand, 300ms)
  walk_to(edit parade, 18)
  hold_keys(edit parade, swerve_up, 300ms)
  walk_to(edit parade, 27)
  expect print(parade) is none

  walk_to(edit parade, 28)
  paper = print(parade) else panic("the parade is over")
  expect paper.stories().map(story => story.headline()).join(", ")
    == "8 approved, 21 rejected, 4 undecided, 3 undecided, 7 approved, 20 rejected"
  expect (paper.count(:wise), paper.count(:dither), paper.count(:blunder)) == (3, 1, 2)
  expect paper.approval() == 56  // 340 points are shared among 6 stories.
}

// He nods at the first `nods` petitions, and leaves the others undecided.
fn paper_for(ordinary: [Merit], appeals: [Merit], nods: Int) -> Newspaper {
  var petitions = List<Petition>()
  for place, merit in ordinary + appeals {
    meters = place + if place < nods { 4 } else { 30 }
    appeal_against = if place < ordinary.size { none } else { some(sample_appeal) }
    petitions.push(Petition { ..petition_at(meters, merit: merit), appeal_against })
  }

  var parade = quiet_parade(petitions)
  walk_to(edit parade, 3)
  hold_keys(edit parade, stand, 400ms)
  walk_to(edit parade, parade.length / units.meter)
  print(parade) else panic("the parade is over")
}

fn numbers(stories: [Story]) -> Text { stories.map(story => "{story.position + 1}").join(" ") }

fn layout(ordinary: [Merit], appeals: [Merit], nods: Int = 0) -> (Text, Text) {
  paper = paper_for(ordinary, appeals, nods)
  (numbers(paper.front_page), numbers(paper.court_of_appeal))
}

test "the appeals come after the other stories, in the order of the route" {
  expect layout([:thorny, :good], [:good, :thorny, :bad]) == ("2 1", "3 4 5")
  expect layout([:good, :bad], [:good, :bad], nods: 4) == ("2 1", "3 4")
  expect layout([:thorny, :good], []) == ("2 1", "")
}

test "an appeal leads if it's the earliest of the worst, and isn't printed again" {
  expect layout([:thorny, :thorny], [:thorny, :good, :bad]) == ("4 1 2", "3 5")
  expect layout([:good], [:bad, :good], nods: 2) == ("2 1", "3")
  expect layout([:thorny], [:good]) == ("2 1", "")
}

test "a parade with no petitions gets an empty paper" {
  var parade = quiet_parade([])
  walk_to(edit parade, 7)
  paper = print(parade) else panic("the parade is over")
  expect paper.stories().is_empty() and paper.approval() == 100
}

expect [59, 60, 79, 80, 99, 100].map(stars) == [0, 1, 1, 2, 2, 3]

test "his reputation changes at every 20%" {
  for approval in 1..=100 {
    expect (reputation(approval) != reputation(approval - 1)) == (approval % 20 == 0)
  }
}
