import test_tabs { css, open_blank_tab, wait }
import ./helpers/opening
import ./helpers/reading { centimeters_walked, is_at_town_hall }

with test_tabs

// He covers 9.5 meters in 6 seconds, and the second petition is at 19.
test "he walks at the same pace on a slow screen and a fast one" {
  set_time_limit(120s)
  tab = opening.start("Market Day")
  tab.set_frame_rate(each(10, 50, 144))
  tab.key_down("right")
  wait(6s)
  expect tab.texts(css(".distance")) == ["10 m"]
}

// Twenty frames are then worth 2 seconds, or 2.6 of the 8 meters to the first petition.
test "a frame that stalls moves him on by only a tenth of a second" {
  tab = opening.start("Market Day")
  tab.set_frame_rate(1)
  tab.key_down("right")
  wait(20s)
  expect tab.texts(css(".distance")) == ["6 m"] and tab.count(css(".stamp")) == 0
}

test "the keys neither walk nor steer him during the bow" {
  set_time_limit(120s)
  tab = opening.start("Market Day")
  tab.set_frame_rate(10)
  tab.key_down("right")
  wait(34s)
  expect is_at_town_hall(tab)
  stopped_at = centimeters_walked(tab)
  tab.key_down("up")
  wait(1s)
  expect centimeters_walked(tab) == stopped_at
  expect tab.attribute(css(".mayor"), "transform") == "translate(190 604)"
  expect tab.texts(css(".gauges .tag")) == ["nodding"]
}

test "there's no rehearsal for someone who wants less motion" {
  set_time_limit(120s)
  tab = open_blank_tab()
  tab.set_reduced_motion(true)
  tab.visit("/")
  wait(2s)
  expect centimeters_walked(tab) == 0.0
}
