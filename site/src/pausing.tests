import test_tabs { css, wait }
import ./playing { start }

with test_tabs

test "a pause with the right arrow held doesn't make him approve the next petition" {
  tab = start("Market Day")
  tab.key_down("right")
  wait(4s)
  tab.press("p")
  tab.press("p")

  // Someone who sees him stop presses the key again.
  wait(300ms)
  tab.key_up("right")
  tab.key_down("right")
  wait(2s)
  expect tab.texts(css(".stamp")) == ["Undecided"]
}
