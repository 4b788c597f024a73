// Which key does what. test/keyboard_layouts.py has other layouts.
import test_tabs { BrowserTab, css, role, wait }
import ./helpers/opening { choose, start }
import ./helpers/playing { leave_window, walk_to_paper }
import ./helpers/reading { centimeters_walked }

with test_tabs

fn mayors_place(tab: BrowserTab) -> Text? { tab.attribute(css(".mayor"), "transform") }

test "the arrow keys sidestep as far as each curb" {
  tab = start("Market Day")
  tab.key_down("up")
  wait(1s)
  expect mayors_place(tab) == "translate(190 538)"
  tab.key_up("up")
  tab.key_down("down")
  wait(2s)
  expect mayors_place(tab) == "translate(190 670)"
}

test "the street slides by while the right arrow is held, and stops when it's let go" {
  tab = start("Market Day")
  tab.key_down("right")
  wait(2s)
  tab.key_up("right")
  wait(500ms)
  stopped_at = centimeters_walked(tab)
  expect stopped_at > 0.0
  wait(1s)
  expect centimeters_walked(tab) == stopped_at
}

test "W sidesteps to the far curb, and S to the near one" {
  (key, y) = each(("w", 538), ("s", 670))
  tab = start("Market Day")
  tab.key_down(key)
  wait(1s)
  expect mayors_place(tab) == "translate(190 {y})" and tab.texts(css(".distance")) == ["8 m"]
}

test "D walks straight on, even with both sidesteps held" {
  tab = start("Market Day")
  for key in ["d", "w", "s"] { tab.key_down(key) }

  wait(2s)
  expect mayors_place(tab) == "translate(190 604)" and tab.texts(css(".distance")) == ["6 m"]
}

test "the right arrow still walks with Shift held" {
  tab = start("Market Day")
  tab.key_down("shift")
  tab.key_down("right")
  wait(2s)
  expect tab.texts(css(".distance")) == ["6 m"]
}

test "a shortcut of the browser's isn't a move" {
  tab = start("Market Day")
  tab.key_down("w")
  tab.key_down(each("ctrl", "meta", "alt"))
  tab.key_down("d")
  expect tab.count(css(".held")) == 1 and tab.count(css(".held.up")) == 1
}

test "holding M down doesn't flicker the sound" {
  tab = start("Market Day")
  tab.key_down("m")
  tab.key_repeat("m")
  expect tab.is_visible("Mute")
}

type Effect = toggles_pause | starts_over | toggles_sound | nothing

table effect_of(key: Str) -> Effect {
  "p" or "escape" => :toggles_pause
  "r"             => :starts_over
  "m"             => :toggles_sound
  else            => :nothing
}

test "a key does the same thing once, paused or not, and however long it's held" {
  set_time_limit(120s)
  was_paused = each(false, true)
  key = each("p", "escape", "r", "m", "k", "right")
  modifier = each("", "ctrl", "alt", "meta")
  tab = start("Market Day")
  if was_paused { tab.click("Pause") }
  first_plea = tab.texts(css(".plea"))

  // With a modifier, Escape belongs to the browser, which may close the dialog.
  if key == "escape" and modifier != "" { return }
  if modifier != "" { tab.key_down(modifier) }
  tab.key_down(key)
  plea = tab.texts(css(".plea"))

  effect = if modifier == "" { effect_of(key) } else { :nothing }
  is_paused = effect != :starts_over and was_paused != (effect == :toggles_pause)
  expect (plea != first_plea) == (effect == :starts_over)
  for _ in 0..3 {
    expect tab.is_visible("March on") == is_paused
    expect tab.count(css("[aria-label=Mute]")) == if effect == :toggles_sound { 1 } else { 0 }
    expect tab.texts(css(".plea")) == plea
    tab.key_repeat(key)
  }
}

test "one press of Escape pauses, though Pause's tooltip is showing" {
  tab = start("Market Day")
  tab.key_down("right")
  tab.hover("Pause")
  wait(1s)
  expect tab.is_visible(role(:tooltip))
  tab.press("escape")
  expect tab.is_visible("March on") and not tab.is_visible(role(:tooltip))
}

type Attention = pointer | focus

test "a tooltip never takes a press from a shortcut, or leaves it one too many" {
  set_time_limit(120s)
  key = each("p", "escape", "r", "m")
  button = each("Pause", "Unmute")
  attention = each(Attention.all)
  was_paused = each(false, true)
  tab = start("Market Day")
  plea = tab.texts(css(".plea"))
  tab.press("tab")
  if attention == :pointer {
    tab.hover(css(".note"))
    tab.hover(button)
  } else {
    tab.focus(button)
  }

  wait(1s)
  expect tab.is_visible(role(:tooltip))

  // This pauses without a press, which would hide the tooltip.
  if was_paused { leave_window(tab) }

  effect = effect_of(key)
  tab.key_down(key)
  for _ in 0..2 {
    expect tab.is_visible("March on")
      == (effect != :starts_over and was_paused != (effect == :toggles_pause))
    expect tab.count(css("[aria-label=Mute]")) == if effect == :toggles_sound { 1 } else { 0 }
    expect (tab.texts(css(".plea")) != plea) == (effect == :starts_over)
    wait(500ms)
    tab.key_repeat(key)
  }
}

test "Escape still acts just once in a later parade" {
  tab = start("Market Day")
  tab.press("escape")
  tab.click("All parades")
  tab.press("escape")
  choose(tab, "Goose Fair")
  tab.hover("Pause")
  wait(1s)
  expect tab.is_visible(role(:tooltip))
  tab.press("escape")
  expect tab.is_visible("March on")
}

test "Escape doesn't pause with Shift, Ctrl or Alt held" {
  tab = start("Market Day")
  tab.press("{each("shift", "ctrl", "alt")}+escape")
  expect not tab.is_visible("March on")
  tab.press("escape")
  expect tab.is_visible("March on")
}

test "the shortcuts do nothing on a paper" {
  set_time_limit(120s)
  tab = start("Market Day")
  tab.set_frame_rate(10)
  walk_to_paper(tab)
  stories = tab.texts(css(".story"))
  for key in ["p", "r", "m", "escape"] {
    tab.press(key)
    expect stories.size == 6 and tab.texts(css(".story")) == stories
  }

  tab.click("Next: Goose Fair")
  expect tab.is_visible("Unmute") and not tab.is_visible("March on")
}
