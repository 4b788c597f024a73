import test_tabs { css, open_tab, wait }
import ../helpers/opening { choose, continue_term, start }
import ../helpers/playing { leave_parade }
import ../helpers/reading { pleas, saved_term }
import ../rules/samples { strolled_term }

with test_tabs

test "Enter starts the first parade, and the rehearsal leaves no wobble in it" {
  tab = open_tab("/")
  wait(3s)
  expect tab.attribute(css(".neck"), "transform") != "rotate(0.0)"
  tab.press("enter")
  wait(1s)
  expect tab.texts(css("h1")) == ["Market Day"] and tab.is_visible("Let go to stop")
  expect tab.attribute(css(".neck"), "transform") == "rotate(0.0)"
}

test "Enter starts the single parade that was last walked, unless there's a term to go on with" {
  tab = start("Goose Fair")
  leave_parade(tab)
  tab.press("enter")
  expect tab.texts(css("h1")) == ["Goose Fair"]

  leave_parade(tab)
  tab.click("Serve a term")
  asked = pleas(tab)
  leave_parade(tab)
  choose(tab, "Goose Fair")
  leave_parade(tab)
  tab.press("enter")
  expect tab.texts(css("h1")) == ["Market Day"] and pleas(tab) == asked
}

test "after a result, it's still Polling Day and Enter begins another term, even after a reload" {
  tab = continue_term(strolled_term(4))
  tab.click("End the term")
  expect tab.count(css(".scene.polling")) == 1
  tab.press("enter")
  expect tab.texts(css("h1")) == ["Market Day"] and saved_term(tab)?.finished == []
}
