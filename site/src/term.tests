// A term as the page shows it.
import random
import test_tabs { BrowserTab, css, wait }
import ./helpers/opening { continue_term, new_term, saved_form }
import ./helpers/playing { Trick, play, walk_to_paper }
import ./helpers/reading { Statute, laws, pleas, read_book, saved_term }
import ./rules/day { Day }
import ./rules/flawless { Attempt }
import ./rules/samples { next_parade, plea, strolled_term }
import ./rules/term { Term }
import ./rules/walker { Controls }
import ./wording

with test_tabs

test "an appeal is marked on its placard and in the paper, which lists every petition once" {
  set_time_limit(120s)
  term = strolled_term(1)
  tab = continue_term(term)
  asked = pleas(tab)
  expect asked[8..] == [1, 2, 3].map(number => plea(term, :market, number))
  expect tab.texts(css(".chalk text"))[8..] == ["Nod", "Shake", "Nod"]
  expect tab.count(css(".appeal")) == 3
  for meters in [70, 80, 90] {
    expect tab.texts(css(".petitioner[transform='translate({meters}00 0)'] .appeal")) == ["Appeal"]
  }

  walk_to_paper(tab)
  expect tab.texts(css(".story q")).sorted() == asked.sorted()
  expect tab.texts(css(".story:has(.appeal) q")) == asked[8..]
  expect tab.texts(css(".story:has(.appeal-result) q")) == asked[8..]
  expect tab.texts(css(".appeal-result"))
    == List.filled(3, "Upheld: it was Undecided on Market Day")
}

test "an appeal's line keeps the book's answer from before the parade, whatever another tab does" {
  set_time_limit(120s)
  tab = continue_term(strolled_term(2))
  walk_to_paper(tab)
  for elsewhere in [strolled_term(3), strolled_term(4), Term(2)] {
    tab.store(:local, "term", saved_form(elsewhere))
    expect tab.texts(css(".appeal-result")).sorted() == [
      "Overturned: it was Approved on Goose Fair",
      "Overturned: it was Approved on Goose Fair",
      "Upheld: it was Undecided on Market Day",
    ]
  }
}

test "nothing hints at a wise answer on Polling Day until it's been given" {
  set_time_limit(120s)
  term = strolled_term(3)
  tab = continue_term(term)
  tab.key_down("right")
  for answered in 0..11 {
    expect tab.count(css(".placard.impartial")) == 11 - answered
    expect tab.count(css(".chalk.impartial")) == 11 - answered
    expect tab.count(css(".chalk text")) == answered
    expect tab.texts(css(".advice")) == ["It’s Polling Day, so the clerk couldn’t possibly say."]
    while tab.count(css(".stamp")) == answered { wait(1s) }
  }

  wise = term.agenda[Int(Day.polling)].map(it => copy wording.gesture(it.merit.wise_answer))
  expect tab.texts(css(".chalk text")) == wise + ["Shake", "Steady", "Shake"]
}

fn appeals(tab: BrowserTab) -> List<Text> {
  asked = pleas(tab)
  asked[asked.size - tab.count(css(".placard .appeal"))..]
}

// The initial of each petition's answer in the paper, in the order of the route, and the approval.
fn verdicts(tab: BrowserTab, asked: [Text]) -> Text {
  (printed, rulings) = (tab.texts(css(".story q")), tab.texts(css(".ruling")))
  if printed.size != asked.size { panic("the paper doesn't list each petition once") }
  initials = asked.map(it => rulings[printed.find(it) else panic("it's not in the paper")][..1])
  "{initials.join("")} {tab.texts(css(".approval"))[0]}"
}

test "holding the right arrow for a whole term loses it to a goose" {
  set_time_limit(10m)
  tab = new_term()
  market = pleas(tab)
  expect laws(tab) == [] and appeals(tab) == []
  walk_to_paper(tab)
  expect verdicts(tab, market) == "UUUUUU 40%"
  expect tab.texts(css("button"))
    == ["Next: Goose Fair", "Statute book", "All parades", "Copy the headlines"]

  tab.click("Next: Goose Fair")
  fair = pleas(tab)
  expect appeals(tab) == market[..3] and laws(tab) == []
  walk_to_paper(tab)
  expect verdicts(tab, fair) == "AAUUUUAAUUU 49%" and read_book(tab).size == 14

  tab.click("Next: Lantern Night")
  night = pleas(tab)
  expect appeals(tab) == [fair[1], fair[7], market[3]] and laws(tab).size == 4
  walk_to_paper(tab)
  expect verdicts(tab, night) == "UUUUUAAAUUUUUU 42%"
  book = read_book(tab)
  expect book.size == 25
  expect [book[7], book[13]].map(it => "{it.plea}: {it.answer}")
    == ["{fair[1]}: Undecided", "{fair[7]}: Undecided"]

  tab.click("Next: Polling Day")
  polling = pleas(tab)
  expect laws(tab) == [fair[0], fair[6], night[5], night[6]]
  expect appeals(tab) == [night[5], night[7], market[4]]
  walk_to_paper(tab)
  expect verdicts(tab, polling) == "UUUUUUUUUUU 56%" and tab.is_visible("Tuesday morning")
  expect Set.of(read_book(tab).map(it => it.plea)).size == 33

  tab.click("Next: The election")
  for is_reloaded in [false, true] {
    if is_reloaded {
      tab.reload()
      tab.click("Continue the term")
    }

    expect tab.texts(css(".sum dd")) == ["54%", "−5", "49%"] and tab.is_visible("A goose wins")
  }

  tab.click("End the term")
  expect tab.is_visible("Serve a term") and tab.texts(css(".best")) == ["Play", "Play", "Play"]
}

fn play_appeals(tab: BrowserTab, tricks: List<Trick>) {
  play(tab, List.filled(8, Trick.stroll) + tricks)
}

test "a blunder is appealed first, and each appeal's answer replaces the book's" {
  set_time_limit(300s)
  tab = new_term()
  market = pleas(tab)
  wait(200ms)
  for walking in [4s, 6s] {
    tab.key_down("right")
    wait(walking)
    tab.key_up("right")
    wait(500ms)
  }

  walk_to_paper(tab)
  expect verdicts(tab, market) == "AAUUUU 43%"
  tab.click("Next: Goose Fair")
  expect laws(tab) == market[..2] and appeals(tab) == market[1..4]
  play_appeals(tab, [:up, :stop, :down])
  expect read_book(tab)[..6].map(it => it.answer)
    == ["Approved", "Rejected", "Approved", "Rejected", "Undecided", "Undecided"]
}

test "a bad idea that's approved on appeal stays law, and is never appealed again" {
  set_time_limit(300s)
  term = strolled_term(1)
  bad_idea = plea(term, :market, 2)
  tab = continue_term(term)
  play_appeals(tab, [:stroll, :stop, :stroll])
  expect read_book(tab)[1]
    == Statute { plea: bad_idea, day: "Market Day", answer: "Approved", mark: "✗ A blunder" }

  tab.click("Next: Lantern Night")
  expect laws(tab).has(bad_idea) and not pleas(tab).has(bad_idea)
  walk_to_paper(tab)
  tab.click("Next: Polling Day")
  expect laws(tab).has(bad_idea) and not pleas(tab).has(bad_idea)
}

fn replay(tab: BrowserTab, moves: [Controls]) {
  wait(200ms)  // The first frames only start the clock.
  for move in moves {
    if move.is_walking { tab.key_down("right") }
    if move.sidestep != :straight { tab.key_down(move.sidestep.name) }
    wait(flawless.beat)
    if move.is_walking { tab.key_up("right") }
    if move.sidestep != :straight { tab.key_up(move.sidestep.name) }
  }
}

test "a flawless term has no appeals, and ends with the statue" {
  set_time_limit(10m)
  tab = new_term()
  var generator = random.new(1)
  for petitions in [6, 8, 11, 8] {
    expect pleas(tab).size == petitions and appeals(tab) == []
    parade = next_parade(saved_term(tab) else panic("it wasn't saved"))
    found = flawless.search(Attempt { parade }, petitions, edit generator)
    replay(tab, found?.moves else panic("there's no way through"))
    walk_to_paper(tab)
    expect tab.texts(css(".approval")) == ["100%"]
    tab.click(css(".next-steps .primary"))
  }

  expect tab.texts(css(".sum dd")) == ["100%", "−0", "100%"] and tab.is_visible("He gets a statue!")
}
