import ./samples { hold, petition_at, quiet_parade, stand, swerve_up, walk_to }

test "the paper leads with the blunders, and otherwise keeps the order of the route" {
  var parade = quiet_parade([
    petition_at(3, merit: :thorny),
    petition_at(4, merit: :good),
    petition_at(7, merit: :good),
    petition_at(8, merit: :bad),
    petition_at(20, merit: :bad),
    petition_at(21, merit: :thorny),
  ])
  walk_to(edit parade, 6)
  hold(edit parade, stand, 300ms)
  walk_to(edit parade, 18)
  hold(edit parade, swerve_up, 300ms)
  walk_to(edit parade, 27)
  expect print(parade) is none

  walk_to(edit parade, 28)
  paper = print(parade) else panic("the parade is over")
  expect paper.stories.map(story => story.headline()).join(", ")
    == "8 approved, 21 rejected, 4 undecided, 3 undecided, 7 approved, 20 rejected"
  expect (paper.count(:wise), paper.count(:dither), paper.count(:blunder)) == (3, 1, 2)
  expect paper.approval() == 56  // 340 points are shared among 6 stories.
}

test "a parade with no petitions gets an empty paper" {
  var parade = quiet_parade([])
  walk_to(edit parade, 7)
  paper = print(parade) else panic("the parade is over")
  expect paper.stories.is_empty() and paper.approval() == 100
}

expect [59, 60, 79, 80, 99, 100].map(stars) == [0, 1, 1, 2, 2, 3]

test "his reputation changes at every 20%" {
  for approval in 1..=100 {
    expect (reputation(approval) != reputation(approval - 1)) == (approval % 20 == 0)
  }
}
