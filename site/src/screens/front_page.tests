import test_tabs { css, wait }
import ../helpers/opening { continue_term, start }
import ../helpers/playing { faultless_market_day, pass_petitions, patchy_market_day, play, walk_to_paper }
import ../helpers/reading { is_at_town_hall, placards }
import ../rules/samples { strolled_term }

with test_tabs

test "the paper prints each placard once, with the answer that was stamped on it" {
  set_time_limit(120s)
  tab = start("Market Day")
  asked = placards(tab)
  pass_petitions(tab, patchy_market_day)
  expect tab.texts(css(".stamp"))
    == ["Approved", "Undecided", "Rejected", "Rejected", "Approved", "Approved"]
  wait(8s)

  expect tab.texts(css(".story q")) == [2, 4, 1, 0, 3, 5].map(position => asked[position].plea)
  expect tab.texts(css(".ruling"))
    == ["Rejected", "Approved", "Undecided", "Approved", "Rejected", "Approved"]
  expect tab.texts(css(".story h2")) == [
    asked[2].if_rejected,
    asked[4].if_approved,
    asked[1].if_undecided,
    asked[0].if_approved,
    asked[3].if_rejected,
    asked[5].if_approved,
  ]
  expect tab.texts(css(".opinion"))
    == ["✗ A blunder", "✗ A blunder", "? Dithering", "✓ Wise", "✓ Wise", "✓ Wise"]
  expect tab.has_text(css(".lead"), "No. 3, from {asked[2].petitioner}")
  for position, it in asked {
    expect tab.has_text(css(".stories"), "No. {position + 1}, from {it.petitioner}: {it.plea}")
  }

  // A nod of 57% has had 14 seconds to die down, and a shake of 62% has had most of one.
  expect tab.texts(css(".lead .evidence")) == ["Nod 2%, shake 51%"]

  // The portrait shows that moment too, and a nod of under 3% tips the neck by under half a degree.
  tilt = (tab.attribute(css(".lead .neck"), "transform") else "").replace("rotate(", "")
  expect tilt.replace(")", "").to_float() is some(degrees) and degrees.abs() < 0.5
  expect tab.texts(css(".poll p"))
    == ["56%", "☆☆☆", "Suspected of being hollow", "3 wise, 1 dithered, 2 blundered"]
  expect tab.is_visible("Saturday morning") and tab.is_visible("Market Day: all 6 decisions")
}

test "doing as the clerk says wins Market Day, and the next parade starts afresh" {
  set_time_limit(120s)
  tab = start("Market Day")
  play(tab, faultless_market_day)
  expect tab.texts(css(".approval")) == ["100%"] and tab.texts(css(".stars")) == ["★★★"]

  tab.click("Copy the headlines")
  headlines = tab.texts(css(".story h2")).join("\n✓ ")
  expect tab.copied() == "The Wobbling Bugle: mayor’s approval at 100%\n✓ {headlines}"

  tab.click("Next: Goose Fair")
  wait(1s)
  expect tab.texts(css(".distance")) == ["9 m"] and tab.texts(css(".reading")) == ["0%", "0%"]
}

test "walking straight down the middle bumps the three geese that stand there" {
  set_time_limit(120s)
  tab = start("Goose Fair")
  tab.set_frame_rate(10)
  tab.key_down("right")
  wait(45s)
  expect tab.is_visible("3 geese are consulting a lawyer.")
  expect tab.is_visible("The band kept a respectful distance.")
}

test "a player who takes one step and gives up still gets a full paper" {
  set_time_limit(120s)
  tab = start("Lantern Night")
  tab.set_frame_rate(10)
  tab.key_down("right")
  wait(500ms)
  tab.key_up("right")
  wait(75s)
  expect tab.count(css(".story")) == 11 and tab.is_visible("The band walked into the mayor once.")
  expect tab.texts(css("button")) == ["Walk it again", "All parades", "Copy the headlines"]
}

test "starting over during the bow cancels the paper" {
  set_time_limit(120s)
  tab = start("Market Day")
  tab.set_frame_rate(10)
  tab.key_down("right")
  wait(34s)
  expect is_at_town_hall(tab)
  tab.press("r")
  wait(4s)
  expect not is_at_town_hall(tab) and tab.texts(css("h1")) == ["Market Day"]
}

test "a paper's four buttons take two rows at most, with their labels whole" {
  set_time_limit(180s)
  tab = if each(true, false) { continue_term(strolled_term(1)) } else { start("Goose Fair") }
  tab.set_frame_rate(4)
  walk_to_paper(tab)
  expect tab.is_visible("Next: Lantern Night")  // No label is longer.
  for (width, height) in [(320, 568), (360, 640), (390, 800), (480, 320), (640, 360)] {
    tab.resize(width, height)
    buttons = tab.bounding_boxes(css(".next-steps > button"))
    expect buttons.size == 4 and Set.of(buttons.map(it => it.y.to_fixed(0))).size <= 2
    expect tab.bounding_box(css(".next-steps")).height <= 110.0
    expect not tab.overflows_horizontally(css(".breakfast-table, .next-steps > button"))
  }
}
