// Leaving a term, and coming back to it.
import test_tabs { becomes_true, css, open_tab, wait }
import ./helpers/opening { choose, continue_term, new_term, open_poster, saved_form }
import ./helpers/playing { leave_parade, walk_to_paper, walk_to_town_hall }
import ./helpers/reading { is_at_town_hall, pleas, saved_term }
import ./rules/samples { plea, strolled_term }
import ./rules/term { Term }

with test_tabs

test "a parade counts from the town hall on, and until then comes again as it was" {
  set_time_limit(300s)
  tab = new_term()
  walk_to_town_hall(tab)
  tab.press("r")
  expect is_at_town_hall(tab) and tab.count(css(".stamp")) == 6
  tab.reload()
  after_market = saved_term(tab) else panic("it wasn't saved")
  expect after_market.book().size == 6

  tab.click("Continue the term")
  asked = pleas(tab)
  expect tab.texts(css("h1")) == ["Goose Fair"] and asked.size == 11
  tab.key_down("right")
  expect becomes_true(5s, () => tab.is_visible("HONK!"))
  wait(10s)
  tab.key_up("right")
  expect tab.count(css(".stamp")) == 2
  tab.press("r")
  expect pleas(tab) == asked and tab.count(css(".stamp")) == 0 and saved_term(tab) == after_market

  leave_parade(tab)
  choose(tab, "Market Day")
  walk_to_paper(tab)
  expect tab.is_visible("Walk it again")
  tab.reload()
  expect tab.texts(css(".best")) == ["☆☆☆ 40%", "Play", "Play"]
  tab.click("Continue the term")
  expect pleas(tab) == asked and saved_term(tab) == after_market

  // Only the three geese of the walk that's finished are counted.
  walk_to_town_hall(tab)
  expect saved_term(tab)?.finished.map(it => it.geese_startled) == [0, 3]
}

test "a pause during the bow can't start over or count twice, and leaving skips only the paper" {
  set_time_limit(120s)
  tab = continue_term(strolled_term(0))
  tab.press("p")
  expect tab.is_visible("Start over")
  tab.press("p")
  walk_to_town_hall(tab)
  tab.press("p")
  tab.press("p")
  tab.press("p")
  tab.press("r")
  expect tab.texts(css("dialog button")) == ["March on", "All parades"]
  tab.click("All parades")
  expect saved_term(tab) == strolled_term(1) and tab.texts(css(".best")) == ["Play", "Play", "Play"]
  tab.press("enter")
  expect tab.texts(css("h1")) == ["Goose Fair"]
}

test "a term goes on in memory if it can't be saved" {
  set_time_limit(120s)
  tab = open_poster()
  tab.set_frame_rate(10)
  tab.set_storage_full(true)
  tab.click("Serve a term")
  walk_to_paper(tab)
  tab.click("Next: Goose Fair")
  expect pleas(tab).size == 11 and saved_term(tab) is none
}

const lanterns_at_81 = `{"best_approval":{"lanterns":81}}`

test "a damaged term counts as none, and costs no best rating" {
  whole = saved_form(strolled_term(2))
  first_plea = plea(strolled_term(0), :market, 1)
  damaged = each(whole.first_bytes(whole.size / 2), whole.replace(first_plea, "Abolish Mondays"))
  tab = open_poster(term: damaged, records: lanterns_at_81)
  expect tab.texts(css(".office button")) == ["Serve a term"]
  expect tab.texts(css(".best")) == ["Play", "Play", "★★☆ 81%"]
  tab.click("Serve a term")
  expect tab.texts(css("h1")) == ["Market Day"] and saved_term(tab)?.finished == []
}

test "resigning asks first, and forgets the term but no best rating" {
  tab = open_poster(term: saved_form(strolled_term(2)), records: lanterns_at_81)
  tab.click("Resign")
  if each(true, false) { tab.click("Stay in office") } else { tab.press("escape") }
  expect tab.is_visible("Continue the term") and saved_term(tab) == strolled_term(2)

  tab.click("Resign")
  tab.click("Yes, resign")
  for _ in 0..2 {
    expect tab.texts(css(".office button")) == ["Serve a term"]
    expect tab.texts(css(".best")) == ["Play", "Play", "★★☆ 81%"]
    tab.reload()
  }
}

test "a parade that two tabs walk at once counts only once" {
  set_time_limit(120s)
  first = continue_term(strolled_term(0))
  second = open_tab("/")
  second.set_frame_rate(10)
  second.click("Continue the term")
  first.key_down("right")
  wait(each(0s, 2s))
  second.key_down("right")
  wait(40s)
  expect saved_term(first) == strolled_term(1)
  expect first.is_visible("Next: Goose Fair") or first.is_visible("Continue the term")
  expect second.is_visible("Next: Goose Fair") or second.is_visible("Continue the term")
}

test "a parade isn't entered over what another tab has saved, even if this one hasn't heard" {
  set_time_limit(120s)
  elsewhere = each(some(strolled_term(2)), some(Term(2)), none)
  tab = continue_term(strolled_term(0))
  tab.store(:local, "term", elsewhere.map(term => saved_form(term)), is_heard: false)
  tab.key_down("right")
  wait(40s)
  expect saved_term(tab) == elsewhere
}

test "a parade is left once another tab has resigned" {
  tab = continue_term(strolled_term(1))
  other = open_tab("/")
  other.click("Resign")
  other.click("Yes, resign")
  expect tab.texts(css(".office button")) == ["Serve a term"]
}

test "a resignation spares a term that another tab has begun meanwhile" {
  tab = open_poster(term: saved_form(strolled_term(1)))
  tab.click("Resign")
  tab.store(:local, "term", saved_form(Term(2)))
  tab.click("Yes, resign")
  expect saved_term(tab) == Term(2)
}

test "beginning a term doesn't replace one that another tab has just begun" {
  tab = open_poster()
  tab.store(:local, "term", saved_form(strolled_term(1)), is_heard: false)
  tab.click("Serve a term")
  expect tab.texts(css("h1")) == ["Goose Fair"] and saved_term(tab) == strolled_term(1)
}
