import test_tabs { css, open_tab, wait }
import ./playing { start }

with test_tabs

test "one thumb can sidestep while the other keeps walking" {
  set_time_limit(120s)
  tab = start("Market Day")
  tab.resize(375, 667)
  tab.finger_down("Hold to walk", 10.0, 10.0, finger: 1)
  tab.finger_down("Sidestep up", 10.0, 10.0, finger: 2)
  wait(400ms)
  tab.finger_up(finger: 2)
  expect tab.texts(css(".held")) == ["Hold to walk"] and tab.is_visible("shaking")
  tab.finger_up(finger: 1)
  expect tab.count(css(".held")) == 0
}

test "a touch that the phone cancels lets go of its button" {
  set_time_limit(120s)
  tab = start("Market Day")
  tab.finger_down("Hold to walk", 10.0, 10.0)
  expect tab.count(css(".held")) == 1
  tab.cancel_touch()
  expect tab.count(css(".held")) == 0
}

test "the poster and the street fit a small screen" {
  set_time_limit(120s)
  tab = open_tab("/")
  tab.resize(340, 640)
  expect not tab.overflows_horizontally(css(".poster"))
  tab.click(css(".ticket.lanterns"))
  expect not tab.overflows_horizontally(css("html"))
}

test "Lantern Night can be paused on a small phone that's held sideways" {
  set_time_limit(120s)
  tab = start("Lantern Night")
  tab.resize(568, 320)
  button = tab.bounding_box("Pause")
  expect button.x + button.width <= 568.0
}
