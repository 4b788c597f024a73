import test_tabs { css }
import ./playing { start }

with test_tabs

test "holding Escape down doesn't undo the pause that it began" {
  tab = start("Market Day")
  tab.key_down("escape")
  tab.key_repeat("escape")
  expect tab.is_visible("March on")
}

test "M mutes and R starts over during a pause" {
  tab = start("Market Day")
  plea = tab.texts(css(".plea"))
  tab.press("p")
  tab.press("m")
  tab.press("r")
  expect tab.texts(css(".plea")) != plea and tab.is_visible("Mute")
}

test "the browser's shortcut for printing doesn't end a pause" {
  tab = start("Market Day")
  tab.press("p")
  tab.press("ctrl+p")
  expect tab.is_visible("March on")
}
