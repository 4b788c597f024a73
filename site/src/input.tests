import test_tabs { css, wait }
import ./helpers/opening { start }

with test_tabs

test "letting go of one of two keys for the same move keeps him walking" {
  tab = start("Market Day")
  tab.key_down("right")
  tab.key_down("d")
  tab.key_up("right")
  expect tab.texts(css(".held")) == ["Hold to walk"]
  tab.key_up("d")
  expect tab.count(css(".held")) == 0
}

test "what's held when the paper comes out isn't carried into the next parade" {
  set_time_limit(120s)
  tab = start("Market Day")
  tab.set_frame_rate(10)
  tab.key_down("right")
  expect tab.count(css(".held")) == 1
  wait(37s)
  tab.click("Walk it again")
  expect tab.count(css(".held")) == 0
}
