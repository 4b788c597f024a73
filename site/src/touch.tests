// Playing by touch. Where there are two thumbs, the first holds a move and the second taps.
import test_tabs { BrowserTab, css, wait }
import ./helpers/opening { start }
import ./helpers/reading { prompt }

with test_tabs

fn start_on_phone(width: Int, height: Int) -> BrowserTab {
  tab = start("Market Day", has_touch_screen: true)
  tab.resize(width, height)
  tab.set_frame_rate(10)
  tab
}

fn hold_with_first_thumb(tab: BrowserTab, label: Str) {
  tab.finger_down(label, 10.0, 10.0, finger: 1)
}

fn tap_with_second_thumb(tab: BrowserTab, label: Str) {
  tab.finger_down(label, 15.0, 15.0, finger: 2)
  tab.finger_up(finger: 2)
}

test "one thumb can sidestep while the other keeps walking" {
  set_time_limit(120s)
  tab = start("Market Day")
  tab.resize(375, 667)
  tab.finger_down("Hold to walk", 10.0, 10.0, finger: 1)
  tab.finger_down("Sidestep up", 10.0, 10.0, finger: 2)
  wait(400ms)
  tab.finger_up(finger: 2)
  expect tab.texts(css(".held")) == ["Hold to walk"] and tab.is_visible("shaking")
  tab.finger_up(finger: 1)
  expect tab.count(css(".held")) == 0
}

test "a touch that the phone cancels lets go of its button" {
  set_time_limit(120s)
  tab = start("Market Day")
  tab.finger_down("Hold to walk", 10.0, 10.0)
  expect tab.count(css(".held")) == 1
  tab.cancel_touch()
  expect tab.count(css(".held")) == 0
}

test "one thumb can tap March on, and then walk on from where he was" {
  set_time_limit(120s)
  tab = start("Market Day")
  tab.resize(375, 667)
  tab.set_frame_rate(10)
  tab.finger_down("Hold to walk", 10.0, 10.0)
  wait(4s)
  tab.press("p")
  tab.finger_up()
  tab.tap("March on")
  wait(1s)
  expect tab.count(css(".prompt")) == 1
  tab.finger_down("Hold to walk", 10.0, 10.0)
  wait(3s)
  expect tab.count(css(".prompt")) == 0 and tab.texts(css(".stamp")) == ["Undecided"]
}

test "a second thumb pauses him in his stride, 2 m short of a bad idea" {
  set_time_limit(180s)
  (width, height) = each((390, 844), (844, 390))
  lifts_both = each(false, true)
  tab = start_on_phone(width, height)
  hold_with_first_thumb(tab, "Hold to walk")
  wait(6s)
  while tab.texts(css(".distance")) != ["2 m"] { wait(200ms) }

  tap_with_second_thumb(tab, "Pause")
  wait(5s)
  expect tab.is_visible("March on") and tab.texts(css(".distance")) == ["2 m"]
  expect tab.texts(css(".stamp")) == ["Undecided"]
  if lifts_both {
    tab.finger_up(finger: 1)
    tab.tap("March on")
    wait(1s)
    expect prompt(tab) == :go_on
    hold_with_first_thumb(tab, "Hold to walk")
  } else {
    tap_with_second_thumb(tab, "March on")
  }

  expect prompt(tab) is none and not tab.is_visible("March on")
  wait(30s)
  expect tab.texts(css(".ruling")) == List.filled(6, "Undecided")
  expect tab.texts(css(".approval")) == ["40%"]
}

test "a second thumb turns the sound on and off, and he doesn't slow" {
  set_time_limit(120s)
  tab = start_on_phone(390, 844)
  hold_with_first_thumb(tab, "Hold to walk")
  wait(2s)
  for (label, next_label) in [("Unmute", "Mute"), ("Mute", "Unmute")] {
    tap_with_second_thumb(tab, label)
    wait(1s)
    expect tab.is_visible(next_label)
    expect tab.texts(css(".held")) == ["Hold to walk"] and tab.is_visible("nearly still")
  }
}

test "one tap, one click or one Enter changes the sound once" {
  set_time_limit(120s)
  tab = start_on_phone(390, 844)
  for (label, next_label) in [("Unmute", "Mute"), ("Mute", "Unmute")] {
    match each("tap", "click", "enter") {
      "tap" => tab.tap(label)
      "click" => tab.click(label)
      else => tab.press_in(label, "enter")
    }

    wait(1s)
    expect tab.is_visible(next_label)
  }
}

// The move is held by a thumb that comes and goes around the tap in each of these ways, or by a
// key.
type Grip = throughout | lifted_mid_tap | landed_mid_tap | by_key

table Move | label: Str {
  right    | "Hold to walk"
  up       | "Sidestep up"
  down     | "Sidestep down"
}

fn state(tab: BrowserTab) -> List<Text> {
  wait(500ms)
  tab.texts(css("h1, button, .prompt, .held, .distance"))
    + ["{tab.count(css("[aria-label=Mute]"))}"]
}

// Whatever buttons the page has there, so that one that's added later is tried too.
fn buttons_within(tab: BrowserTab, area: Str) -> List<Text> {
  List.filled_by(tab.count(css("{area} button")), i => {
    tab.name_of(css("{area} button:nth-of-type({i + 1})"))
  })
}

test "a tap on any button over the street does just what a click does, whatever holds a move" {
  set_time_limit(180s)
  area = each(".top-bar", "dialog")
  (grip, move, width, height) = each(
    (Grip.throughout, Move.right, 390, 844),
    (Grip.throughout, Move.up, 844, 390),
    (Grip.lifted_mid_tap, Move.down, 390, 844),
    (Grip.landed_mid_tap, Move.right, 844, 390),
    (Grip.by_key, Move.right, 390, 844),
    (Grip.by_key, Move.down, 844, 390),
  )

  // The walking buttons take no new touch while the pause screen shows.
  if area == "dialog" and grip == :landed_mid_tap { return }
  first = start_on_phone(width, height)
  if area == "dialog" { first.press("p") }
  buttons = buttons_within(first, area)
  first.close()
  expect buttons.size >= 2

  for button in buttons {
    clicked = start_on_phone(width, height)
    clicked.key_down(move.name)
    if area == "dialog" { clicked.press("p") }
    if grip == :lifted_mid_tap { clicked.key_up(move.name) }
    clicked.click(button)
    expected = state(clicked)
    clicked.close()

    tab = start_on_phone(width, height)
    if grip == :by_key { tab.key_down(move.name) }
    if grip is :throughout | :lifted_mid_tap { hold_with_first_thumb(tab, move.label) }
    if area == "dialog" { tab.press("p") }
    tab.finger_down(button, 15.0, 15.0, finger: 2)
    if grip == :lifted_mid_tap { tab.finger_up(finger: 1) }
    if grip == :landed_mid_tap { hold_with_first_thumb(tab, move.label) }
    tab.finger_up(finger: 2)
    expect state(tab) == expected
    tab.close()
  }
}

test "a touch that slides off a button, or that the phone cancels, doesn't press it" {
  set_time_limit(120s)
  tab = start_on_phone(390, 844)
  if each(false, true) { hold_with_first_thumb(tab, "Hold to walk") }
  tab.finger_down("Pause", 15.0, 15.0, finger: 2)
  if each(false, true) {
    tab.cancel_touch()
  } else {
    tab.finger_move("Pause", 15.0, 150.0, finger: 2)
    tab.finger_up(finger: 2)
  }

  expect not tab.is_visible("March on")
}

// README.md gives this as a limit.
test "a tap that begins alone is lost if another finger lands and lifts before it ends" {
  set_time_limit(120s)
  tab = start_on_phone(390, 844)
  tab.finger_down("Pause", 15.0, 15.0, finger: 2)
  hold_with_first_thumb(tab, "Hold to walk")
  tab.finger_up(finger: 1)
  tab.finger_up(finger: 2)
  wait(1s)
  expect not tab.is_visible("March on")
  tab.tap("Pause")
  expect tab.is_visible("March on")
}

test "a thumb that shifts during a pause stays held, until it's lifted" {
  set_time_limit(120s)
  tab = start_on_phone(390, 844)
  hold_with_first_thumb(tab, "Hold to walk")
  wait(1s)
  tap_with_second_thumb(tab, "Pause")
  tab.finger_move("March on", 15.0, 15.0, finger: 1)
  expect tab.texts(css(".held")) == ["Hold to walk"]
  tab.finger_up(finger: 1)
  expect tab.count(css(".held")) == 0 and tab.is_visible("March on")
}
