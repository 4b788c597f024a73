import ./samples { walk }

fn walk_to_town_hall(edit carnival: Carnival) {
  while not carnival.parade.is_over() { carnival.tick(walk) }
}

fn pleas_in_print(carnival: Carnival) -> List<Text>? {
  :reading(paper) = carnival.phase else return none
  paper.stories.map(story => story.proposal.plea).sorted()
}

test "each parade gets its own paper, even if it's the same day's again" (seed: Int) {
  var carnival = Carnival(seed)
  for day in [Day.market, :market, :lanterns] {
    carnival.start(day)
    asked = carnival.parade.petitions.map(it => it.proposal.plea).sorted()
    carnival.go_to_press()
    expect pleas_in_print(carnival) is none
    walk_to_town_hall(edit carnival)
    carnival.go_to_press()
    expect pleas_in_print(carnival) == asked
  }
}

test "the rehearsal can't be resumed as a parade, or get a paper" {
  var carnival = Carnival(1)
  walk_to_town_hall(edit carnival)
  carnival.pause()
  carnival.resume()
  carnival.go_to_press()
  expect carnival.phase is :choosing
}
