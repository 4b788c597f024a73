import test_tabs { BrowserTab, css, wait }
import ../helpers/opening { start }
import ../helpers/playing { Trick, pass_petitions }
import ../helpers/reading { is_at_town_hall, pleas }

with test_tabs

fn readings(tab: BrowserTab) -> List<Int> {
  tab.texts(css(".reading")).filter_map(text => text.replace("%", "").to_int())
}

test "the gauges follow a stop as it dies away" {
  set_time_limit(120s)
  tab = start("Market Day")
  expect readings(tab) == [0, 0] and tab.texts(css(".gauges .tag")) == ["nearly still"]
  tab.key_down("right")
  wait(12s)
  tab.key_up("right")

  // Losing a speed of 720 at a leverage of 800 is 58% of a swing, less a little while braking.
  wait(300ms)
  expect readings(tab) == [52, 0] and tab.texts(css(".gauges .tag")) == ["nodding"]
  expect (tab.attribute(css(".approved .level"), "style") else "").contains("52%")
  wait(3s)
  expect readings(tab) == [26, 0] and tab.texts(css(".gauges .tag")) == ["nodding"]
  tab.key_down("down")
  wait(1s)
  expect tab.texts(css(".gauges .tag")) == ["shaking"]
}

test "the clerk's note is about the next placard" {
  tab = start("Market Day")
  asked = pleas(tab)
  expect tab.texts(css(".plea")) == [asked[0]]
  expect tab.texts(css(".distance")) == ["8 m"] and tab.texts(css(".advice .tag")) == ["Nod"]

  // He covers 9.5 meters in this time, and the second petition is at 19.
  tab.key_down("right")
  wait(6s)
  expect tab.texts(css(".plea")) == [asked[1]]
  expect tab.texts(css(".distance")) == ["10 m"] and tab.texts(css(".advice .tag")) == ["Shake"]
}

test "past the last petition, the clerk's note points to the town hall, with no distance" {
  set_time_limit(120s)
  tab = start("Market Day")
  pass_petitions(tab, List.filled(6, Trick.stroll))
  expect not is_at_town_hall(tab) and tab.count(css(".distance")) == 0
  expect tab.texts(css(".note p"))
    == ["That was the last petition", "On to the town hall!", "It will all be in tomorrow’s paper."]
}

test "the clerk asks for moves that are too short to cancel themselves, and a pause says why" {
  tab = start("Market Day")
  expect tab.has_text(css(".advice"), "a brief stop")
  tab.key_down("right")
  wait(6s)
  expect tab.has_text(css(".advice"), "a quick sidestep toward the side with room")
  tab.press("p")
  expect tab.is_visible(
    "A stop of about two seconds, or a sidestep of a little under one, can cancel itself."
  )
}

test "a button walks while it's held, and lets go even if the pointer has slid off it" {
  tab = start("Market Day")
  tab.hover("Hold to walk")
  tab.pointer_down()
  wait(2s)
  tab.hover(css(".note"))
  tab.pointer_up()
  wait(2s)
  expect tab.texts(css(".distance")) == ["6 m"] and tab.count(css(".held")) == 0
}

// Market Day's band gains 29 centimeters a second on a mayor who stands still.
test "the band's gauge fills as the band closes in" {
  tab = start("Market Day")
  level = css(".band-gauge .level")
  expect tab.texts(css(".gap")) == ["2.2 m"] and tab.attribute(level, "style") == "width: 0%;"
  tab.key_down("right")
  wait(2s)
  tab.key_up("right")
  wait(4s)
  expect tab.texts(css(".gap")) == ["1.1 m"] and tab.attribute(level, "style") == "width: 51%;"
  wait(4s)
  expect tab.texts(css(".gap")) == ["0.0 m"] and tab.attribute(level, "style") == "width: 100%;"
}
