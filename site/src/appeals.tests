// What a term's papers say about the appeals, and what the book says about how it's going.
import test_tabs { BrowserTab, css }
import ./helpers/opening { choose, continue_term, new_term }
import ./helpers/playing { Trick, play, walk_to_paper }
import ./helpers/reading { read_book, read_vote, story_numbers }
import ./rules/samples { decide, strolled_term }
import ./rules/term { Term }

with test_tabs

fn copies_as_printed(tab: BrowserTab) -> Bool {
  var expected = "The Wobbling Bugle: mayor’s approval at {tab.texts(css(".approval"))[0]}"
  opinions = tab.texts(css(".story .opinion"))
  for i, headline in tab.texts(css(".story h2")) {
    expected.add("\n{opinions[i].cut(' ').0} {headline}")
  }

  tab.click("Copy the headlines")
  tab.copied() == expected
}

test "the Court of Appeal follows the other stories, in the paper and in the copied headlines" {
  set_time_limit(120s)
  tab = continue_term(strolled_term(1))
  walk_to_paper(tab)
  expect story_numbers(tab) == "2 8 3 5 6 1 4 7 9 10 11" and copies_as_printed(tab)
  expect tab.is_visible("Court of Appeal") and story_numbers(tab, within: ".court") == "9 10 11"
  expect tab.is_visible("Goose Fair: all 11 decisions")
  expect tab.texts(css(".tally")) == ["3 wise, 6 dithered, 2 blundered"]
}

test "an appeal that's the day's worst decision leads with its line, and is printed only once" {
  set_time_limit(120s)
  (letters, in_court) = each(("uuu", "10 11"), ("u", ""))
  var term = Term(1)
  decide(edit term)
  decide(edit term)
  decide(edit term, letters: letters)
  tab = continue_term(term)
  play(
    tab,
    List.filled(8, Trick.stroll) + [Trick.stop] + List.filled(letters.size - 1, Trick.stroll),
  )
  expect tab.has_text(css(".lead"), "No. 9,") and tab.texts(css(".lead .appeal")) == ["Appeal"]
  expect tab.texts(css(".lead .appeal-result")) == ["Overturned: it was Undecided on Lantern Night"]
  expect story_numbers(tab, within: ".court") == in_court
  expect tab.is_visible("Court of Appeal") == (in_court != "")
  expect tab.count(css(".story")) == 8 + letters.size and copies_as_printed(tab)
}

fn court(tab: BrowserTab) -> List<Text> {
  (numbers, lines) = (story_numbers(tab, within: ".court"), tab.texts(css(".court .appeal-result")))
  List.filled_by(lines.size, i => "{numbers.split(' ').list()[i]} {lines[i]}")
}

// How many entries are wise, dithering and blunders, and then the sum.
fn standing(tab: BrowserTab) -> Text {
  book = read_book(tab)
  counts =
    ["✓ Wise", "? Dithering", "✗ A blunder"].map(mark => "{book.count(it => it.mark == mark)}")
  "{counts.join(" ")}: {read_vote(tab)}"
}

const upheld = "Upheld: it was Undecided on Market Day"

test "holding the right arrow for a whole term, each paper and the book say how it's going" {
  set_time_limit(10m)
  tab = new_term()
  tab.click("Pause")
  tab.click("All parades")
  expect standing(tab) == "0 0 0: "
  tab.click("Continue the term")
  walk_to_paper(tab)
  expect not tab.is_visible("Court of Appeal") and standing(tab) == "0 6 0: 40% −0 40%"

  tab.click("Next: Goose Fair")
  walk_to_paper(tab)
  expect story_numbers(tab) == "2 8 3 5 6 1 4 7 9 10 11" and copies_as_printed(tab)
  expect court(tab) == ["9 {upheld}", "10 {upheld}", "11 {upheld}"]
  expect tab.texts(css(".approval")) == ["49%"] and standing(tab) == "3 9 2: 47% −3 44%"

  tab.click("Next: Lantern Night")
  walk_to_paper(tab)
  expect tab.has_text(css(".lead"), "No. 6,")
    and court(tab) == [
      "12 Overturned: it was Approved on Goose Fair",
      "13 Overturned: it was Approved on Goose Fair",
      "14 {upheld}",
    ]
  expect tab.texts(css(".court .ruling")) == ["Undecided", "Undecided", "Undecided"]
  expect standing(tab) == "5 18 2: 48% −5 43%"
  tab.reload()
  expect standing(tab) == "5 18 2: 48% −5 43%"

  tab.set_frame_rate(10)
  tab.click("Continue the term")
  walk_to_paper(tab)
  expect court(tab) == [
    "9 Overturned: it was Approved on Lantern Night",
    "10 Overturned: it was Approved on Lantern Night",
    "11 {upheld}",
  ]
  expect tab.texts(css(".court .opinion")) == ["? Dithering", "✓ Wise", "? Dithering"]
  expect standing(tab) == "8 25 0: 54% −5 49%" and copies_as_printed(tab)
  tab.click("Next: The election")
  expect tab.texts(css(".sum dd")) == ["54%", "−5", "49%"] and read_vote(tab) == "54% −5 49%"
}

test "an appeal is overturned for the worse too, and a single parade has no Court and no vote" {
  set_time_limit(300s)
  tab = continue_term(strolled_term(1))
  play(tab, List.filled(9, Trick.stroll) + [Trick.stop, :stroll])
  expect tab.has_text(css(".lead"), "No. 2,") and tab.texts(css(".approval")) == ["45%"]
  expect court(tab)
    == ["9 {upheld}", "10 Overturned: it was Undecided on Market Day", "11 {upheld}"]
  expect tab.texts(css(".court .ruling"))[1] == "Approved"
  expect tab.texts(css(".court .opinion"))[1] == "✗ A blunder"
  expect read_book(tab)[1].mark == "✗ A blunder" and read_vote(tab) == "44% −3 41%"

  tab.click("All parades")
  choose(tab, "Goose Fair")
  walk_to_paper(tab)
  expect not tab.is_visible("Court of Appeal") and story_numbers(tab) == "2 8 3 5 6 1 4 7"
  tab.click("All parades")
  expect read_vote(tab) == "44% −3 41%"
}
