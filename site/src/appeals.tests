// What a term's papers say about the appeals.
import test_tabs { BrowserTab, css }
import ./playing { Trick, play }
import ./rules/samples { decide, strolled_term }
import ./rules/term { Term }
import ./serving { continue_term, story_numbers, walk_to_paper }

with test_tabs

fn copies_as_printed(tab: BrowserTab) -> Bool {
  var expected = "The Wobbling Bugle: mayor’s approval at {tab.texts(css(".approval"))[0]}"
  opinions = tab.texts(css(".story .opinion"))
  for i, headline in tab.texts(css(".story h2")) {
    expected.add("\n{opinions[i].cut(' ').0} {headline}")
  }

  tab.click("Copy the headlines")
  tab.copied() == expected
}

test "the Court of Appeal follows the other stories, in the paper and in the copied headlines" {
  set_time_limit(120s)
  tab = continue_term(strolled_term(1))
  walk_to_paper(tab)
  expect story_numbers(tab) == "2 8 3 5 6 1 4 7 9 10 11" and copies_as_printed(tab)
  expect tab.is_visible("Court of Appeal") and story_numbers(tab, within: ".court") == "9 10 11"
  expect tab.is_visible("Goose Fair: all 11 decisions")
  expect tab.texts(css(".tally")) == ["3 wise, 6 dithered, 2 blundered"]
}

test "an appeal that's the day's worst decision leads with its line, and is printed only once" {
  set_time_limit(120s)
  (letters, in_court) = each(("uuu", "10 11"), ("u", ""))
  var term = Term(1)
  decide(edit term)
  decide(edit term)
  decide(edit term, letters: letters)
  tab = continue_term(term)
  play(
    tab,
    List.filled(8, Trick.stroll) + [Trick.stop] + List.filled(letters.size - 1, Trick.stroll),
  )
  expect tab.has_text(css(".lead"), "No. 9,") and tab.texts(css(".lead .appeal")) == ["Appeal"]
  expect tab.texts(css(".lead .appeal-result")) == ["Overturned: it was Undecided on Lantern Night"]
  expect story_numbers(tab, within: ".court") == in_court
  expect tab.is_visible("Court of Appeal") == (in_court != "")
  expect tab.count(css(".story")) == 8 + letters.size and copies_as_printed(tab)
}
