import test_tabs { BrowserTab, css, wait }
import ../helpers/opening { continue_term, new_term, start }
import ../helpers/playing {
  faultless_market_day, pass_petitions, patchy_market_day, play, walk_to_paper,
}
import ../helpers/reading { Statute, is_at_town_hall, placards }
import ../rules/samples { strolled_term }

with test_tabs

fn lead_ending(tab: BrowserTab) -> Text { tab.texts(css(".lead p:last-child")).join("") }

test "the paper prints each placard once, with the answer that was stamped on it" {
  set_time_limit(120s)
  tab = start("Market Day")
  asked = placards(tab)
  pass_petitions(tab, patchy_market_day)
  expect tab.texts(css(".stamp"))
    == ["Approved", "Undecided", "Rejected", "Rejected", "Approved", "Approved"]
  wait(8s)

  expect tab.texts(css(".story q")) == [2, 4, 1, 0, 3, 5].map(position => asked[position].plea)
  expect tab.texts(css(".ruling"))
    == ["Rejected", "Approved", "Undecided", "Approved", "Rejected", "Approved"]
  expect tab.texts(css(".story h2")) == [
    asked[2].if_rejected,
    asked[4].if_approved,
    asked[1].if_undecided,
    asked[0].if_approved,
    asked[3].if_rejected,
    asked[5].if_approved,
  ]
  expect tab.texts(css(".opinion"))
    == ["✗ A blunder", "✗ A blunder", "? Dithering", "✓ Wise", "✓ Wise", "✓ Wise"]
  expect tab.has_text(css(".lead"), "No. 3, from {asked[2].petitioner}")
  for position, it in asked {
    expect tab.has_text(css(".stories"), "No. {position + 1}, from {it.petitioner}: {it.plea}")
  }

  // A nod of 57% has had 14 seconds to die down, and a shake of 62% has had most of one.
  expect tab.texts(css(".lead .evidence")) == ["Nod 2%, shake 51%"]

  // The portrait shows that moment too, and a nod of under 3% tips the neck by under half a degree.
  tilt = (tab.attribute(css(".lead .neck"), "transform") else "").replace("rotate(", "")
  expect tilt.replace(")", "").to_float() is some(degrees) and degrees.abs() < 0.5
  expect tab.texts(css(".poll p"))
    == ["56%", "☆☆☆", "Suspected of being hollow", "3 wise, 1 dithered, 2 blundered"]
  expect tab.is_visible("Saturday morning") and tab.is_visible("Market Day: all 6 decisions")
}

test "doing as the clerk says wins Market Day, and the next parade starts afresh" {
  set_time_limit(120s)
  tab = start("Market Day")
  play(tab, faultless_market_day)
  expect tab.texts(css(".approval")) == ["100%"] and tab.texts(css(".stars")) == ["★★★"]

  tab.click("Copy the headlines")
  expect tab.texts(css(".next-steps button")).last() == "Copied"
  headlines = tab.texts(css(".story h2")).join("\n✓ ")
  expect tab.copied() == "The Wobbling Bugle: mayor’s approval at 100%\n✓ {headlines}"

  tab.click("Next: Goose Fair")
  wait(1s)
  expect tab.texts(css(".distance")) == ["9 m"] and tab.texts(css(".reading")) == ["0%", "0%"]
}

test "a stroll through Market Day leads with a dither, and troubles no goose" {
  set_time_limit(120s)
  tab = start("Market Day")
  tab.set_frame_rate(10)
  walk_to_paper(tab)
  expect lead_ending(tab)
    == "The mayor gazed ahead and went by without blinking. "
      + "“Was that one of them?” asked a voice from his waistcoat."
  expect tab.has_text(css(".in-brief"), "No geese were inconvenienced.")
}

test "walking straight down the middle bumps three geese, and leads with a nod at a bad idea" {
  set_time_limit(120s)
  tab = start("Goose Fair")
  tab.set_frame_rate(10)
  tab.key_down("right")
  wait(45s)
  expect tab.is_visible("3 geese are consulting a lawyer.")
  expect tab.is_visible("The band kept a respectful distance.")
  expect tab.texts(css(".approval")) == ["52%"] and tab.has_text(css(".lead"), "No. 2,")
  expect tab.texts(css(".lead .evidence")) == ["Nod 39%, shake 0%"]
  expect lead_ending(tab)
    == "The mayor was clearly seen to nod, and went on agreeing some way down the street. "
      + "“Oh no, no, no,” said a voice from his waistcoat."
}

test "keeping to the far curb startles one goose, which the paper and the book both count" {
  set_time_limit(180s)
  tab = new_term()
  walk_to_paper(tab)
  tab.click("Next: Goose Fair")
  tab.key_down("up")
  wait(2s)
  tab.key_up("up")
  walk_to_paper(tab)
  expect tab.has_text(css(".in-brief"), "A goose is consulting its lawyer.")
  tab.click("Statute book")
  expect tab.texts(css(".book .sum dt"))
    == ["Approval in the statute book", "Less 1 goose startled", "His vote so far"]
  expect tab.texts(css(".book .sum dd")) == ["45%", "−1", "44%"]
}

test "the paper counts each time that the band walks into him" {
  set_time_limit(120s)
  tab = start("Market Day")
  tab.set_frame_rate(10)
  for _ in 0..2 {
    tab.key_down("right")
    wait(3s)
    tab.key_up("right")
    wait(10s)
  }

  walk_to_paper(tab)
  expect tab.has_text(css(".in-brief"), "The band walked into the mayor 2 times.")
  expect tab.texts(css(".approval")) == ["40%"]
}

test "a player who takes one step and gives up still gets a full paper" {
  set_time_limit(120s)
  tab = start("Lantern Night")
  tab.set_frame_rate(10)
  tab.key_down("right")
  wait(500ms)
  tab.key_up("right")
  wait(75s)
  expect tab.count(css(".story")) == 11 and tab.is_visible("The band walked into the mayor once.")
  expect tab.texts(css("button")) == ["Walk it again", "All parades", "Copy the headlines"]
}

test "starting over during the bow cancels the paper" {
  set_time_limit(120s)
  tab = start("Market Day")
  tab.set_frame_rate(10)
  tab.key_down("right")
  wait(34s)
  expect is_at_town_hall(tab)
  tab.press("r")
  wait(4s)
  expect not is_at_town_hall(tab) and tab.texts(css("h1")) == ["Market Day"]
}

test "a paper's four buttons take two rows at most, with their labels whole" {
  set_time_limit(180s)
  tab = if each(true, false) { continue_term(strolled_term(1)) } else { start("Goose Fair") }
  tab.set_frame_rate(4)
  walk_to_paper(tab)
  expect tab.is_visible("Next: Lantern Night")  // No label is longer.
  for (width, height) in [(320, 568), (360, 640), (390, 800), (480, 320), (640, 360)] {
    tab.resize(width, height)
    buttons = tab.bounding_boxes(css(".next-steps > button"))
    expect buttons.size == 4 and Set.of(buttons.map(it => it.y.to_fixed(0))).size <= 2
    expect tab.bounding_box(css(".next-steps")).height <= 110.0
    expect not tab.overflows_horizontally(css(".breakfast-table, .next-steps > button"))
  }
}
