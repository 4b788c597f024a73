import test_tabs { css }
import ../helpers/opening { open_poster, saved_form }
import ../helpers/reading { Statute, read_book }
import ../rules/samples { decide, strolled_term }

with test_tabs

test "the book lists each proposal once, with its first day and its latest answer" {
  term = strolled_term(4)
  book = read_book(open_poster(term: saved_form(term)))
  expect book.map(it => it.plea) == term.agenda.flat_map(day => day.map(it => it.plea))

  days: List<(Text, Int)> = [
    ("Market Day", 6), ("Goose Fair", 8), ("Lantern Night", 11), ("Polling Day", 8),
  ]
  expect book.map(it => it.day) == days.flat_map(((day, count)) => List.filled(count, day))

  // Four that he approved were left undecided on appeal.
  expect book.map(it => it.answer[..1]).join("")
    == "UUUUUU" + "AUUUUUAU" + "UUUUUUAUUUU" + "UUUUUUUU"
}

test "each entry is marked by its latest answer, whichever answer that is" {
  var term = strolled_term(0)
  decide(edit term, letters: "aarruu")
  expect read_book(open_poster(term: saved_form(term))).map(it => "{it.answer} {it.mark}") == [
    "Approved ✓ Wise",
    "Approved ✗ A blunder",
    "Rejected ✗ A blunder",
    "Rejected ✓ Wise",
    "Undecided ? Dithering",
    "Undecided ? Dithering",
  ]

  // Nos. 2, 3 and 5 are appealed, and Goose Fair's No. 4 is a trap.
  decide(edit term, letters: "wwwuwwww" + "rua")
  book = read_book(open_poster(term: saved_form(term)))
  expect [1, 2, 4, 9].map(row => "{book[row].answer} {book[row].mark}")
    == ["Rejected ✓ Wise", "Undecided ? Dithering", "Approved ✗ A blunder", "Undecided ✓ Wise"]
}

test "the book shows his vote so far, and what it takes to win" {
  tab = open_poster(term: saved_form(strolled_term(2)))
  tab.click("Statute book")
  expect tab.texts(css(".book .sum dt"))
    == ["Approval in the statute book", "Less 3 geese startled", "His vote so far"]
  expect tab.texts(css(".book .sum dd")) == ["47%", "−3", "44%"]
  expect tab.is_visible("It takes 80% to be re-elected, and 95% for a statue.")
}

test "an empty book says why and shows no vote, and Escape closes it" {
  tab = open_poster(term: saved_form(strolled_term(0)))
  tab.click("Statute book")
  expect tab.is_visible("Nothing is entered until he first reaches the town hall.")
  expect not tab.has_text(css(".book"), "%")
  tab.press("escape")
  expect tab.count(css(".book")) == 0 and tab.is_focused("Statute book")
}

test "a full book fits a small screen" {
  set_time_limit(120s)
  tab = open_poster(term: saved_form(strolled_term(4)))
  tab.click("Statute book")
  for (width, height) in [(320, 568), (320, 480), (480, 320)] {
    tab.resize(width, height)
    book = tab.bounding_box(css(".book"))
    expect book.y >= 0.0 and book.y + book.height <= F64(height)
    expect not tab.overflows_horizontally(css(".book, .statutes"))

    // The sum is above the entries, and leaves at least three of them in view.
    (sum, entries) = (tab.bounding_box(css(".standing")), tab.bounding_box(css(".statutes")))
    third = tab.bounding_boxes(css(".book tbody tr"))[2]
    expect sum.y + sum.height <= entries.y and third.y + third.height <= entries.y + entries.height
  }
}
