// The first thumb holds a move, and the second taps.
import test_tabs { BrowserTab, css, open_blank_tab, wait }
import ./playing { choose, prompt }

with test_tabs

fn start_on_phone(width: Int, height: Int) -> BrowserTab {
  tab = open_blank_tab()
  tab.add_touch_screen()
  tab.store(:local, "muted", "true")
  tab.visit("/")
  tab.resize(width, height)
  tab.set_frame_rate(10)
  choose(tab, "Market Day")
  tab
}

fn hold(tab: BrowserTab, label: Str) { tab.finger_down(label, 10.0, 10.0, finger: 1) }

fn tap_with_second_thumb(tab: BrowserTab, label: Str) {
  tab.finger_down(label, 15.0, 15.0, finger: 2)
  tab.finger_up(finger: 2)
}

test "a second thumb pauses him in his stride, 2 m short of a bad idea" {
  set_time_limit(180s)
  (width, height) = each((390, 844), (844, 390))
  lifts_both = each(false, true)
  tab = start_on_phone(width, height)
  hold(tab, "Hold to walk")
  wait(6s)
  while tab.texts(css(".distance")) != ["2 m"] { wait(200ms) }

  tap_with_second_thumb(tab, "Pause")
  wait(5s)
  expect tab.is_visible("March on") and tab.texts(css(".distance")) == ["2 m"]
  expect tab.texts(css(".stamp")) == ["Undecided"]
  if lifts_both {
    tab.finger_up(finger: 1)
    tab.tap("March on")
    wait(1s)
    expect prompt(tab) == :go_on
    hold(tab, "Hold to walk")
  } else {
    tap_with_second_thumb(tab, "March on")
  }

  expect prompt(tab) is none and not tab.is_visible("March on")
  wait(30s)
  expect tab.texts(css(".ruling")) == List.filled(6, "Undecided")
  expect tab.texts(css(".approval")) == ["40%"]
}

test "a second thumb turns the sound on and off, and he doesn't slow" {
  set_time_limit(120s)
  tab = start_on_phone(390, 844)
  hold(tab, "Hold to walk")
  wait(2s)
  for (label, next_label) in [("Unmute", "Mute"), ("Mute", "Unmute")] {
    tap_with_second_thumb(tab, label)
    wait(1s)
    expect tab.is_visible(next_label)
    expect tab.texts(css(".held")) == ["Hold to walk"] and tab.is_visible("nearly still")
  }
}

test "one tap, one click or one Enter changes the sound once" {
  set_time_limit(120s)
  tab = start_on_phone(390, 844)
  for (label, next_label) in [("Unmute", "Mute"), ("Mute", "Unmute")] {
    match each("tap", "click", "enter") {
      "tap" => tab.tap(label)
      "click" => tab.click(label)
      else => tab.press_in(label, "enter")
    }

    wait(1s)
    expect tab.is_visible(next_label)
  }
}
