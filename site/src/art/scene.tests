import test_tabs { css, wait }
import ../helpers/opening { start }

with test_tabs

test "the lines and the geese are drawn where the rules have them" {
  tab = start("Lantern Night")
  for meters in [8, 12, 16, 25, 32, 36, 41, 53, 58, 61, 64] {
    expect tab.count(css(".petitioner[transform='translate({meters}00 0)']")) == 1
  }

  // At 46 meters, they leave only the near side open.
  for (y, geese) in [(552, 1), (604, 1), (656, 0)] {
    expect tab.count(css(".goose[transform='translate(4630 {y})']")) == geese
  }
}

test "the band is drawn 220 centimeters closer once it has caught up" {
  tab = start("Lantern Night")
  expect tab.attribute(css(".band"), "transform") == "translate(-176 0)"
  tab.key_down("right")
  wait(100ms)
  tab.key_up("right")
  wait(3s)
  expect tab.attribute(css(".band"), "transform") == "translate(44 0)"
}

test "no shop stands behind the town hall, and there's no gap beside it" {
  set_time_limit(120s)
  tab = start("Market Day")
  tab.resize(900, 400)
  tab.set_frame_rate(10)
  tab.key_down("right")
  wait(34s)
  hall = tab.bounding_box(css(".stone .wall"))
  gaps = tab.bounding_boxes(css(".house .wall")).map(house => {
    max(house.x - (hall.x + hall.width), hall.x - (house.x + house.width))
  })

  expect gaps.all(gap => gap > -0.5) and gaps.count(gap => gap < 0.5) == 2
}
