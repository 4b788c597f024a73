// A parade as the whole page shows it.
import test_tabs { css, wait }
import ./helpers/opening { choose, start }
import ./helpers/playing { leave_parade }

with test_tabs

test "a placard is stamped as the mayor passes it" {
  tab = start("Market Day")
  expect tab.texts(css(".chalk text")) == ["Nod", "Shake", "Nod", "Shake", "Shake", "Nod"]
  tab.key_down("right")
  wait(4s)
  tab.key_down("up")
  wait(1s)
  expect tab.count(css(".stamp")) == 0
  wait(300ms)
  expect tab.texts(css(".stamp")) == ["Rejected"] and tab.texts(css(".cry")) == ["Oh no!"]
}

test "the band catches up with a mayor who stands about" {
  tab = start("Market Day")
  tab.key_down("right")
  wait(1s)
  tab.key_up("right")
  wait(7s)
  expect not tab.is_visible("MOVE IT!")
  wait(1s)
  expect tab.is_visible("MOVE IT!")
}

test "a goose warns of a bump only while it's in the way, and flies off when it's hit" {
  tab = start("Goose Fair")
  tab.key_down("right")
  wait(1500ms)
  expect tab.count(css(".goose-alarm")) == 1
  tab.key_down("up")
  wait(500ms)
  expect tab.count(css(".goose-alarm")) == 0
  tab.key_up("up")
  tab.key_down("down")
  wait(500ms)
  tab.key_up("down")
  wait(1500ms)
  expect tab.is_visible("HONK!") and tab.count(css(".goose-alarm")) == 0
}

test "starting over wipes the decisions, and so does changing to another day" {
  tab = start("Market Day")
  tab.key_down("right")
  wait(6s)
  expect tab.texts(css(".progress li")) == ["?", "2", "3", "4", "5", "6"]
  tab.press("r")
  expect tab.texts(css(".progress li")) == ["1", "2", "3", "4", "5", "6"]
  wait(6s)
  expect tab.count(css(".stamp")) == 1
  leave_parade(tab)
  choose(tab, "Lantern Night")
  expect tab.count(css(".progress li")) == 11 and tab.count(css(".stamp")) == 0
}

test "random clicks and reloads never break the page" {
  set_time_limit(120s)
  start("Goose Fair").run_random_steps(40)
}
