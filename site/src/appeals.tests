// Appeals, from their placards to the Court of Appeal and the statute book.
import test_tabs { BrowserTab, css, wait }
import ./helpers/opening { choose, continue_term, new_term, saved_form }
import ./helpers/playing { Trick, play, walk_to_paper }
import ./helpers/reading {
  Statute, appealed_pleas, copies_as_printed, court, laws, pleas, read_book, read_vote,
  story_numbers, verdicts,
}
import ./rules/samples { decide, plea, strolled_term }
import ./rules/term { Term }

with test_tabs

const upheld = "Upheld: it was Undecided on Market Day"

// Strolls past the eight ordinary petitions of Goose Fair or Polling Day, and then does the tricks.
fn play_appeals(tab: BrowserTab, tricks: List<Trick>) {
  play(tab, List.filled(8, Trick.stroll) + tricks)
}

test "an appeal is marked on its placard and in the paper, which lists every petition once" {
  set_time_limit(120s)
  term = strolled_term(1)
  tab = continue_term(term)
  asked = pleas(tab)
  expect asked[8..] == [1, 2, 3].map(number => plea(term, :market, number))
  expect tab.texts(css(".chalk text"))[8..] == ["Nod", "Shake", "Nod"]
  expect tab.count(css(".appeal")) == 3
  for meters in [70, 80, 90] {
    expect tab.texts(css(".petitioner[transform='translate({meters}00 0)'] .appeal")) == ["Appeal"]
  }

  walk_to_paper(tab)
  expect tab.texts(css(".story q")).sorted() == asked.sorted()
  expect tab.texts(css(".story:has(.appeal) q")) == asked[8..]
  expect tab.texts(css(".story:has(.appeal-result) q")) == asked[8..]
  expect tab.texts(css(".appeal-result")) == List<Text>.filled(3, upheld)
}

test "an appeal's line keeps the book's answer from before the parade, whatever another tab does" {
  set_time_limit(120s)
  tab = continue_term(strolled_term(2))
  walk_to_paper(tab)
  for elsewhere in [strolled_term(3), strolled_term(4), Term(2)] {
    tab.store(:local, "term", saved_form(elsewhere))
    expect tab.texts(css(".appeal-result")).sorted() == [
      "Overturned: it was Approved on Goose Fair",
      "Overturned: it was Approved on Goose Fair",
      upheld,
    ]
  }
}

test "the Court of Appeal follows the other stories, in the paper and in the copied headlines" {
  set_time_limit(120s)
  tab = continue_term(strolled_term(1))
  walk_to_paper(tab)
  expect story_numbers(tab) == "2 8 3 5 6 1 4 7 9 10 11" and copies_as_printed(tab)
  expect tab.is_visible("Court of Appeal") and story_numbers(tab, within: ".court") == "9 10 11"
  expect tab.is_visible("Goose Fair: all 11 decisions")
  expect tab.texts(css(".tally")) == ["3 wise, 6 dithered, 2 blundered"]
}

test "an appeal that's the day's worst decision leads with its line, and is printed only once" {
  set_time_limit(120s)
  (letters, in_court) = each(("uuu", "10 11"), ("u", ""))
  var term = Term(1)
  decide(edit term)
  decide(edit term)
  decide(edit term, letters: letters)
  tab = continue_term(term)
  play_appeals(tab, [Trick.stop] + List.filled(letters.size - 1, Trick.stroll))
  expect tab.has_text(css(".lead"), "No. 9,") and tab.texts(css(".lead .appeal")) == ["Appeal"]
  expect tab.texts(css(".lead .appeal-result")) == ["Overturned: it was Undecided on Lantern Night"]
  expect story_numbers(tab, within: ".court") == in_court
  expect tab.is_visible("Court of Appeal") == (in_court != "")
  expect tab.count(css(".story")) == 8 + letters.size and copies_as_printed(tab)
}

test "an appeal is overturned for the worse too, and a single parade has no Court and no vote" {
  set_time_limit(300s)
  tab = continue_term(strolled_term(1))
  play_appeals(tab, [:stroll, :stop, :stroll])
  expect tab.has_text(css(".lead"), "No. 2,") and tab.texts(css(".approval")) == ["45%"]
  expect court(tab)
    == ["9 {upheld}", "10 Overturned: it was Undecided on Market Day", "11 {upheld}"]
  expect tab.texts(css(".court .ruling"))[1] == "Approved"
  expect tab.texts(css(".court .opinion"))[1] == "✗ A blunder"
  expect read_book(tab)[1].mark == "✗ A blunder" and read_vote(tab) == "44% −3 41%"

  tab.click("All parades")
  choose(tab, "Goose Fair")
  walk_to_paper(tab)
  expect not tab.is_visible("Court of Appeal") and story_numbers(tab) == "2 8 3 5 6 1 4 7"
  tab.click("All parades")
  expect read_vote(tab) == "44% −3 41%"
}

test "a blunder is appealed first, and each appeal's answer replaces the book's" {
  set_time_limit(300s)
  tab = new_term()
  market = pleas(tab)
  wait(200ms)
  for walking in [4s, 6s] {
    tab.key_down("right")
    wait(walking)
    tab.key_up("right")
    wait(500ms)
  }

  walk_to_paper(tab)
  expect verdicts(tab, market) == "AAUUUU 43%"
  tab.click("Next: Goose Fair")
  expect laws(tab) == market[..2] and appealed_pleas(tab) == market[1..4]
  play_appeals(tab, [:up, :stop, :down])
  expect read_book(tab)[..6].map(it => it.answer)
    == ["Approved", "Rejected", "Approved", "Rejected", "Undecided", "Undecided"]
}

test "a bad idea that's approved on appeal stays law, and is never appealed again" {
  set_time_limit(300s)
  term = strolled_term(1)
  bad_idea = plea(term, :market, 2)
  tab = continue_term(term)
  play_appeals(tab, [:stroll, :stop, :stroll])
  expect read_book(tab)[1]
    == Statute { plea: bad_idea, day: "Market Day", answer: "Approved", mark: "✗ A blunder" }

  tab.click("Next: Lantern Night")
  expect laws(tab).has(bad_idea) and not pleas(tab).has(bad_idea)
  walk_to_paper(tab)
  tab.click("Next: Polling Day")
  expect laws(tab).has(bad_idea) and not pleas(tab).has(bad_idea)
}
