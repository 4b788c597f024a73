// The poster, the street's screen and the pause screen fit small windows.
import test_tabs { BoundingBox, BrowserTab, css, open_tab, wait }
import ./helpers/opening { continue_term, open_poster, saved_form, start }
import ./helpers/reading { pleas }
import ./rules/proposal { Merit, Proposal }
import ./rules/proposals
import ./rules/samples { strolled_term }

with test_tabs

test "the poster and the street fit a small screen" {
  set_time_limit(120s)
  tab = open_tab("/")
  tab.resize(340, 640)
  expect not tab.overflows_horizontally(css(".poster"))
  tab.click(css(".ticket.lanterns"))
  expect not tab.overflows_horizontally(css("html"))
}

test "Lantern Night can be paused on a small phone that's held sideways" {
  set_time_limit(120s)
  tab = start("Lantern Night")
  tab.resize(568, 320)
  button = tab.bounding_box("Pause")
  expect button.x + button.width <= 568.0
}

// These are phones and tablets each way up, and the narrowest window for each layout.
const windows: [(Int, Int)] = [
  (320, 568), (375, 667), (761, 1024), (480, 320), (568, 320), (667, 375), (600, 500), (761, 400),
  (1101, 700), (1201, 700), (1201, 400),
]

fn is_inside(inner: BoundingBox, outer: BoundingBox) -> Bool {
  inner.x >= outer.x
    and inner.y >= outer.y
    and inner.x + inner.width <= outer.x + outer.width + 0.5
    and inner.y + inner.height <= outer.y + outer.height + 0.5
}

// Returns the parts of the street's screen that are cut off or squeezed in a window of this size.
fn misfits(tab: BrowserTab, width: Int, height: Int) -> List<Text> {
  tab.resize(width, height)
  window = BoundingBox { x: 0.0, y: 0.0, width: F64(width), height: F64(height) }
  note = tab.bounding_box(css(".note"))
  var found = List<Text>()
  if not tab.bounding_boxes(css("button, .progress li, .note")).all(it => is_inside(it, window)) {
    found.push("the controls")
  }

  if tab.overflows_horizontally(css(".note, .gauges, .foot, .top-bar")) { found.push("some text") }
  if not is_inside(tab.bounding_box(css(".advice")), note) { found.push("the advice") }
  if tab.bounding_box(css(".approved .track")).width < 40.0 { found.push("the gauges") }
  if tab.bounding_box(css(".band-gauge .track")).width < 30.0 { found.push("the band's gauge") }
  found.map(part => "{part} at {width} by {height}")
}

test "the poster's offers fit each window, with a term under way or without" {
  set_time_limit(120s)
  tab = open_poster(term: each(none, some(saved_form(strolled_term(2)))))
  for (width, height) in windows {
    tab.resize(width, height)
    poster = tab.bounding_box(css(".poster"))
    expect tab.bounding_boxes(css(".office button")).all(it => is_inside(it, poster))
    expect not tab.overflows_horizontally(css(".poster"))
  }
}

test "Lantern Night with three appeals fits each window, and so does Polling Day" {
  set_time_limit(120s)
  (parades, petitions) = each((2, 14), (3, 11))
  tab = continue_term(strolled_term(parades))
  for (width, height) in windows {
    expect misfits(tab, width, height) == []
    dots = tab.bounding_boxes(css(".progress li"))
    expect dots.size == petitions and dots.all(dot => dot.width >= 15.0)
    for other in tab.bounding_boxes(css(".top-bar :is(h1, button)")) {
      expect not dots.any(dot => dot.overlaps(other))
    }
  }
}

test "the prompt to go on fits each window, and hides neither the mayor nor the road" {
  set_time_limit(120s)
  tab = start("Market Day")
  tab.key_down("right")
  wait(200ms)
  tab.press("p")
  tab.key_up("right")
  tab.press("p")
  for (width, height) in windows {
    tab.resize(width, height)
    prompt = tab.bounding_box(css(".prompt"))
    expect is_inside(prompt, tab.bounding_box(css(".stage")))
    expect not prompt.overlaps(tab.bounding_box(css(".mayor")))
    expect prompt.y + prompt.height < tab.bounding_boxes(css(".chalk"))[0].y
  }
}

test "the band's whole shout shows in each window" {
  set_time_limit(120s)
  tab = start("Lantern Night")
  tab.set_frame_rate(10)
  tab.key_down("right")
  wait(300ms)
  tab.key_up("right")
  wait(3s)
  for (width, height) in windows + [(390, 800)] {
    tab.resize(width, height)
    expect is_inside(tab.bounding_box(css(".shout")), tab.bounding_box(css(".stage")))
  }
}

test "the pause screen's tips and buttons fit each window" {
  set_time_limit(120s)
  tab = start("Market Day")
  tab.press("p")
  for (width, height) in windows {
    tab.resize(width, height)
    dialog = tab.bounding_box(css("dialog"))
    expect tab.bounding_boxes(css("dialog :is(h2, p, button)")).all(it => is_inside(it, dialog))
  }
}

// The advice differs by merit, so these are the longest plea of each, and the longest name.
fn wordiest_proposals() -> List<Proposal> {
  by_plea = Merit.all.filter_map(merit => {
    proposals.all.filter(it => it.merit == merit).max_by(it => it.plea.char_count())
  })

  by_plea + [proposals.all.max_by(it => it.petitioner.char_count()) else panic("there are none")]
}

test "the controls, the gauges and the clerk's note fit each window, with the longest texts" {
  set_time_limit(300s)
  plea = each(wordiest_proposals()).plea
  tab = start("Lantern Night")
  tab.resize(320, 400)  // A small street is quicker to draw.
  tab.set_frame_rate(10)

  while not pleas(tab).has(plea) { tab.press("r") }

  tab.key_down("right")
  while tab.texts(css(".plea")) != [plea] { wait(1s) }

  expect windows.flat_map(((width, height)) => misfits(tab, width, height)) == []
}
