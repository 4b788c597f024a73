import test_tabs { BrowserTab, css, wait }
import ./helpers/opening { start }
import ./helpers/reading { centimeters_walked }

with test_tabs

fn mayors_place(tab: BrowserTab) -> Text? { tab.attribute(css(".mayor"), "transform") }

test "the arrow keys sidestep as far as each curb" {
  tab = start("Market Day")
  tab.key_down("up")
  wait(1s)
  expect mayors_place(tab) == "translate(190 538)"
  tab.key_up("up")
  tab.key_down("down")
  wait(2s)
  expect mayors_place(tab) == "translate(190 670)"
}

test "the street slides by while the right arrow is held, and stops when it's let go" {
  tab = start("Market Day")
  tab.key_down("right")
  wait(2s)
  tab.key_up("right")
  wait(500ms)
  stopped_at = centimeters_walked(tab)
  expect stopped_at > 0.0
  wait(1s)
  expect centimeters_walked(tab) == stopped_at
}

test "W sidesteps to the far curb, and S to the near one" {
  (key, y) = each(("w", 538), ("s", 670))
  tab = start("Market Day")
  tab.key_down(key)
  wait(1s)
  expect mayors_place(tab) == "translate(190 {y})" and tab.texts(css(".distance")) == ["8 m"]
}

test "D walks straight on, even with both sidesteps held" {
  tab = start("Market Day")
  for key in ["d", "w", "s"] { tab.key_down(key) }

  wait(2s)
  expect mayors_place(tab) == "translate(190 604)" and tab.texts(css(".distance")) == ["6 m"]
}

test "the right arrow still walks with Shift held" {
  tab = start("Market Day")
  tab.key_down("shift")
  tab.key_down("right")
  wait(2s)
  expect tab.texts(css(".distance")) == ["6 m"]
}

test "a shortcut of the browser's isn't a move" {
  tab = start("Market Day")
  tab.key_down("w")
  tab.key_down(each("ctrl", "meta", "alt"))
  tab.key_down("d")
  expect tab.count(css(".held")) == 1 and tab.count(css(".held.up")) == 1
}

test "what's held when the paper comes out isn't carried into the next parade" {
  set_time_limit(120s)
  tab = start("Market Day")
  tab.set_frame_rate(10)
  tab.key_down("right")
  expect tab.count(css(".held")) == 1
  wait(37s)
  tab.click("Walk it again")
  expect tab.count(css(".held")) == 0
}
