import test_tabs { BrowserTab, css }
import ../helpers/opening { continue_term, saved_form }
import ../helpers/reading { read_book, read_vote, saved_term }
import ../rules/samples { strolled_term, term_with }
import ../rules/term { Term }

with test_tabs

fn picture(tab: BrowserTab) -> Text { tab.attribute(css(".scene"), "aria-label") else "" }

test "the result shows the sum, and the ending's own picture" {
  (term, sum, headline, subject) = each(
    (term_with(dithers: 2, geese: 1), "96% −1 95%", "He gets a statue!", "A bronze mayor"),
    (term_with(dithers: 2, geese: 2), "96% −2 94%", "Re-elected!", "The mayor in a rosette"),
    (strolled_term(4), "54% −5 49%", "A goose wins", "A goose in"),
  )
  tab = continue_term(term)
  expect tab.texts(css(".sum dd")).join(" ") == sum and tab.texts(css("h1")).join("") == headline
  expect picture(tab).starts_with(subject) and read_book(tab).size == 33 and read_vote(tab) == sum
}

test "the result comes again after a reload, until going on from it ends the term" {
  tab = continue_term(strolled_term(4))
  tab.press("r")
  tab.reload()
  tab.click("Continue the term")
  expect tab.is_visible("A goose wins") and tab.is_visible("Less 5 geese startled")
  tab.click("End the term")
  expect tab.is_focused("Serve a term") and saved_term(tab) is none
}

test "going on from a result spares a term that another tab has begun" {
  tab = continue_term(strolled_term(4))
  tab.store(:local, "term", saved_form(Term(2)), is_heard: false)
  tab.click("End the term")
  expect saved_term(tab) == Term(2)
}

test "the result fits a small screen" {
  set_time_limit(120s)
  tab = continue_term(term_with())
  for (width, height) in [(320, 568), (480, 320)] {
    tab.resize(width, height)
    expect tab.bounding_boxes(css("h1, button")).all(it => {
      it.y >= 0.0 and it.y + it.height <= F64(height) and it.x + it.width <= F64(width)
    })

    expect tab.bounding_box(css(".stage")).height >= 200.0
  }
}
