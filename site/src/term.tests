// A term from end to end, and its Polling Day.
import random
import test_tabs { BrowserTab, css, wait }
import ./helpers/opening { continue_term, new_term }
import ./helpers/playing { leave_parade, walk_to_paper }
import ./helpers/reading {
  Statute, appealed_pleas, copies_as_printed, court, laws, pleas, read_book, read_vote, saved_term,
  story_numbers, verdicts,
}
import ./rules/day { Day }
import ./rules/flawless { Attempt }
import ./rules/samples { next_parade, strolled_term }
import ./rules/walker { Controls }
import ./wording

with test_tabs

// How many entries are wise, dithering and blunders, and then the sum.
fn standing(tab: BrowserTab) -> Text {
  book = read_book(tab)
  counts =
    ["✓ Wise", "? Dithering", "✗ A blunder"].map(mark => "{book.count(it => it.mark == mark)}")
  "{counts.join(" ")}: {read_vote(tab)}"
}

test "holding the right arrow for a whole term loses it to a goose, as the papers and book show" {
  set_time_limit(10m)
  upheld = "Upheld: it was Undecided on Market Day"
  tab = new_term()
  market = pleas(tab)
  expect laws(tab) == [] and appealed_pleas(tab) == []
  leave_parade(tab)
  expect standing(tab) == "0 0 0: "
  tab.click("Continue the term")
  walk_to_paper(tab)
  expect verdicts(tab, market) == "UUUUUU 40%" and not tab.is_visible("Court of Appeal")
  expect standing(tab) == "0 6 0: 40% −0 40%"
  expect tab.texts(css("button"))
    == ["Next: Goose Fair", "Statute book", "All parades", "Copy the headlines"]

  tab.click("Next: Goose Fair")
  fair = pleas(tab)
  expect appealed_pleas(tab) == market[..3] and laws(tab) == []
  walk_to_paper(tab)
  expect verdicts(tab, fair) == "AAUUUUAAUUU 49%"
  expect story_numbers(tab) == "2 8 3 5 6 1 4 7 9 10 11" and copies_as_printed(tab)
  expect court(tab) == ["9 {upheld}", "10 {upheld}", "11 {upheld}"]
  expect read_book(tab).size == 14 and standing(tab) == "3 9 2: 47% −3 44%"

  tab.click("Next: Lantern Night")
  night = pleas(tab)
  expect appealed_pleas(tab) == [fair[1], fair[7], market[3]] and laws(tab).size == 4
  leave_parade(tab)
  expect tab.texts(css(".office p")) == ["Next is Lantern Night. A packed route and a quick band."]
  tab.click("Continue the term")
  walk_to_paper(tab)
  expect verdicts(tab, night) == "UUUUUAAAUUUUUU 42%" and tab.has_text(css(".lead"), "No. 6,")
  expect court(tab) == [
    "12 Overturned: it was Approved on Goose Fair",
    "13 Overturned: it was Approved on Goose Fair",
    "14 {upheld}",
  ]
  expect tab.texts(css(".court .ruling")) == ["Undecided", "Undecided", "Undecided"]
  book = read_book(tab)
  expect book.size == 25 and standing(tab) == "5 18 2: 48% −5 43%"
  expect [book[7], book[13]].map(it => "{it.plea}: {it.answer}")
    == ["{fair[1]}: Undecided", "{fair[7]}: Undecided"]

  tab.click("Next: Polling Day")
  polling = pleas(tab)
  expect laws(tab) == [fair[0], fair[6], night[5], night[6]]
  expect appealed_pleas(tab) == [night[5], night[7], market[4]]
  tab.reload()
  tab.set_frame_rate(10)
  expect standing(tab) == "5 18 2: 48% −5 43%"
  expect tab.texts(css(".office p")) == ["Next is Polling Day. No hints from the clerk."]
  tab.click("Continue the term")
  walk_to_paper(tab)
  expect verdicts(tab, polling) == "UUUUUUUUUUU 56%" and tab.is_visible("Tuesday morning")
  expect court(tab) == [
    "9 Overturned: it was Approved on Lantern Night",
    "10 Overturned: it was Approved on Lantern Night",
    "11 {upheld}",
  ]
  expect tab.texts(css(".court .opinion")) == ["? Dithering", "✓ Wise", "? Dithering"]
  expect Set.of(read_book(tab).map(it => it.plea)).size == 33
  expect standing(tab) == "8 25 0: 54% −5 49%" and copies_as_printed(tab)

  tab.click("Next: The election")
  for is_reloaded in [false, true] {
    if is_reloaded {
      tab.reload()
      expect tab.texts(css(".office p")) == ["The votes are in."]
      tab.click("Statute book")
      expect tab.texts(css(".book .vote :is(dt, dd)")) == ["His vote", "49%"]
      tab.click("Close")
      tab.click("Continue the term")
    }

    expect tab.texts(css(".sum dd")) == ["54%", "−5", "49%"] and tab.is_visible("A goose wins")
    expect read_vote(tab) == "54% −5 49%"
  }

  tab.click("End the term")
  expect tab.is_visible("Serve a term") and tab.texts(css(".best")) == ["Play", "Play", "Play"]
}

test "nothing hints at a wise answer on Polling Day until it's been given" {
  set_time_limit(120s)
  term = strolled_term(3)
  tab = continue_term(term)
  tab.key_down("right")
  for answered in 0..11 {
    expect tab.count(css(".placard.impartial")) == 11 - answered
    expect tab.count(css(".chalk.impartial")) == 11 - answered
    expect tab.count(css(".chalk text")) == answered
    expect tab.texts(css(".advice")) == ["It’s Polling Day, so the clerk couldn’t possibly say."]
    while tab.count(css(".stamp")) == answered { wait(1s) }
  }

  wise = term.agenda[Int(Day.polling)].map(it => copy wording.gesture(it.merit.wise_answer))
  expect tab.texts(css(".chalk text")) == wise + ["Shake", "Steady", "Shake"]
}

fn replay(tab: BrowserTab, moves: [Controls]) {
  wait(200ms)  // The first frames only start the clock.
  for move in moves {
    if move.is_walking { tab.key_down("right") }
    if move.sidestep != :straight { tab.key_down(move.sidestep.name) }
    wait(flawless.beat)
    if move.is_walking { tab.key_up("right") }
    if move.sidestep != :straight { tab.key_up(move.sidestep.name) }
  }
}

test "a flawless term has no appeals, and ends with the statue" {
  set_time_limit(10m)
  tab = new_term()
  var generator = random.new(1)
  for petitions in [6, 8, 11, 8] {
    expect pleas(tab).size == petitions and appealed_pleas(tab) == []
    parade = next_parade(saved_term(tab) else panic("it wasn't saved"))
    found = flawless.search(Attempt { parade }, petitions, edit generator)
    replay(tab, found?.moves else panic("there's no way through"))
    walk_to_paper(tab)
    expect tab.texts(css(".approval")) == ["100%"]
    tab.click(css(".next-steps .primary"))
  }

  expect tab.texts(css(".sum dd")) == ["100%", "−0", "100%"] and tab.is_visible("He gets a statue!")
}
