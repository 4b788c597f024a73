import test_tabs { css, open_tab, wait }

with test_tabs

test "the arrow keys sidestep as far as each curb" {
  tab = open_tab("/")
  tab.key_down("up")
  wait(1s)
  expect tab.attribute(css(".mayor"), "transform") == "translate(190 538)"
  tab.key_up("up")
  tab.key_down("down")
  wait(2s)
  expect tab.attribute(css(".mayor"), "transform") == "translate(190 670)"
}
