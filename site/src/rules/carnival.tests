import ./samples { walk }

fn walk_to_town_hall(edit carnival: Carnival) {
  while not carnival.parade.is_over() { carnival.tick(walk) }
}

fn pleas_in_print(carnival: Carnival) -> List<Text>? {
  :reading(paper) = carnival.phase else return none
  paper.stories().map(story => story.proposal.plea).sorted()
}

test "each parade gets its own paper, even if it's the same day's again" (seed: Int) {
  var carnival = Carnival(seed)
  for day in [Day.market, :market, :lanterns] {
    carnival.start(day)
    asked = carnival.parade.petitions.map(it => it.proposal.plea).sorted()
    carnival.go_to_press()
    expect pleas_in_print(carnival) is none
    walk_to_town_hall(edit carnival)
    carnival.go_to_press()
    expect pleas_in_print(carnival) == asked
  }
}

test "the rehearsal can't be resumed as a parade, or get a paper" {
  var carnival = Carnival(1)
  walk_to_town_hall(edit carnival)
  carnival.pause()
  carnival.resume()
  carnival.go_on()
  carnival.go_to_press()
  expect carnival.phase is :choosing
}

// Every seven seconds, he stops once and sidesteps once each way.
table fidget(quarter_second: Int) -> Controls {
  6 or 7 => Controls {}
  13     => Controls { is_walking: true, sidestep: :up }
  22     => Controls { is_walking: true, sidestep: :down }
  else   => walk
}

// These were recorded from the game, so they only show that nothing has retuned it.
test "a parade that's never paused gives the answers and the rating that it always has" {
  (day, initials, rating) = each(
    (Day.market, "rrrrar", 33),
    (Day.goose_fair, "rarrarar", 25),
    (Day.lanterns, "rrrrrararra", 45),
  )
  var carnival = Carnival(1)
  carnival.start(day)
  while not carnival.parade.is_over() { carnival.tick(fidget(carnival.parade.ticks / 60 % 28)) }

  expect carnival.parade.petitions.filter_map(it => it.answer()?.name[..1]).join("") == initials
  expect carnival.approval() == rating
}
