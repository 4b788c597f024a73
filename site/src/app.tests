import test_tabs { css, open_tab, wait }

with test_tabs

test "the arrow keys sidestep as far as each curb" {
  tab = open_tab("/")
  tab.key_down("up")
  wait(1s)
  expect tab.attribute(css(".mayor"), "transform") == "translate(190 538)"
  tab.key_up("up")
  tab.key_down("down")
  wait(2s)
  expect tab.attribute(css(".mayor"), "transform") == "translate(190 670)"
}

test "the street slides by while the right arrow is held, and stops when it's let go" {
  tab = open_tab("/")
  tab.key_down("right")
  wait(2s)
  tab.key_up("right")
  wait(500ms)
  stopped_at = tab.attribute(css(".road"), "transform")
  expect stopped_at != "translate(190.0 0)"
  wait(1s)
  expect tab.attribute(css(".road"), "transform") == stopped_at
}

test "a placard is stamped as the mayor passes it" {
  tab = open_tab("/")
  expect tab.texts(css(".chalk text")) == ["Nod", "Shake", "Nod", "Shake", "Shake", "Nod"]
  tab.key_down("right")
  wait(4s)
  tab.key_down("up")
  wait(1s)
  expect tab.count(css(".stamp")) == 0
  wait(300ms)
  expect tab.texts(css(".stamp")) == ["Rejected"] and tab.texts(css(".cry")) == ["Oh no!"]
}

test "the band catches up with a mayor who stands about" {
  tab = open_tab("/")
  tab.key_down("right")
  wait(1s)
  tab.key_up("right")
  wait(7s)
  expect not tab.is_visible("MOVE IT!")
  wait(1s)
  expect tab.is_visible("MOVE IT!")
}
