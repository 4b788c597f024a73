import test_tabs { css, open_tab, wait }
import ../helpers/opening { choose }

// A test can't listen, but it fails if the browser refuses a note.
test "the parade goes on through the march, a honk and a cheer" with test_tabs {
  set_time_limit(120s)
  tab = open_tab("/")
  tab.set_frame_rate(10)
  choose(tab, "Goose Fair")
  tab.key_down("right")
  wait(7s)
  expect tab.is_visible("Mute") and tab.texts(css(".cry")) == ["Hooray!"]
}
