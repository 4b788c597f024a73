// P, R, M and Escape: each acts once for each press, whatever else is going on.
import test_tabs { css, role, wait }
import ./helpers/opening { choose, start }
import ./helpers/playing { leave_window, walk_to_paper }

with test_tabs

test "holding M down doesn't flicker the sound" {
  tab = start("Market Day")
  tab.key_down("m")
  tab.key_repeat("m")
  expect tab.is_visible("Mute")
}

type Effect = toggles_pause | starts_over | toggles_sound | nothing

table effect_of(key: Str) -> Effect {
  "p" or "escape" => :toggles_pause
  "r"             => :starts_over
  "m"             => :toggles_sound
  else            => :nothing
}

test "a key does the same thing once, paused or not, and however long it's held" {
  set_time_limit(120s)
  was_paused = each(false, true)
  key = each("p", "escape", "r", "m", "k", "right")
  modifier = each("", "ctrl", "alt", "meta")
  tab = start("Market Day")
  if was_paused { tab.click("Pause") }
  first_plea = tab.texts(css(".plea"))

  // With a modifier, Escape belongs to the browser, which may close the dialog.
  if key == "escape" and modifier != "" { return }
  if modifier != "" { tab.key_down(modifier) }
  tab.key_down(key)
  plea = tab.texts(css(".plea"))

  effect = if modifier == "" { effect_of(key) } else { :nothing }
  is_paused = effect != :starts_over and was_paused != (effect == :toggles_pause)
  expect (plea != first_plea) == (effect == :starts_over)
  for _ in 0..3 {
    expect tab.is_visible("March on") == is_paused
    expect tab.count(css("[aria-label=Mute]")) == if effect == :toggles_sound { 1 } else { 0 }
    expect tab.texts(css(".plea")) == plea
    tab.key_repeat(key)
  }
}

test "one press of Escape pauses, though Pause's tooltip is showing" {
  tab = start("Market Day")
  tab.key_down("right")
  tab.hover("Pause")
  wait(1s)
  expect tab.is_visible(role(:tooltip))
  tab.press("escape")
  expect tab.is_visible("March on") and not tab.is_visible(role(:tooltip))
}

type Attention = pointer | focus

test "a tooltip never takes a press from a shortcut, or leaves it one too many" {
  set_time_limit(120s)
  key = each("p", "escape", "r", "m")
  button = each("Pause", "Unmute")
  attention = each(Attention.all)
  was_paused = each(false, true)
  tab = start("Market Day")
  plea = tab.texts(css(".plea"))
  tab.press("tab")
  if attention == :pointer {
    tab.hover(css(".note"))
    tab.hover(button)
  } else {
    tab.focus(button)
  }

  wait(1s)
  expect tab.is_visible(role(:tooltip))

  // This pauses without a press, which would hide the tooltip.
  if was_paused { leave_window(tab) }

  effect = effect_of(key)
  tab.key_down(key)
  for _ in 0..2 {
    expect tab.is_visible("March on")
      == (effect != :starts_over and was_paused != (effect == :toggles_pause))
    expect tab.count(css("[aria-label=Mute]")) == if effect == :toggles_sound { 1 } else { 0 }
    expect (tab.texts(css(".plea")) != plea) == (effect == :starts_over)
    wait(500ms)
    tab.key_repeat(key)
  }
}

test "Escape still acts just once in a later parade" {
  tab = start("Market Day")
  tab.press("escape")
  tab.click("All parades")
  tab.press("escape")
  choose(tab, "Goose Fair")
  tab.hover("Pause")
  wait(1s)
  expect tab.is_visible(role(:tooltip))
  tab.press("escape")
  expect tab.is_visible("March on")
}

test "Escape doesn't pause with Shift, Ctrl or Alt held" {
  tab = start("Market Day")
  tab.press("{each("shift", "ctrl", "alt")}+escape")
  expect not tab.is_visible("March on")
  tab.press("escape")
  expect tab.is_visible("March on")
}

test "the shortcuts do nothing on a paper" {
  set_time_limit(120s)
  tab = start("Market Day")
  tab.set_frame_rate(10)
  walk_to_paper(tab)
  stories = tab.texts(css(".story"))
  for key in ["p", "r", "m", "escape"] {
    tab.press(key)
    expect stories.size == 6 and tab.texts(css(".story")) == stories
  }

  tab.click("Next: Goose Fair")
  expect tab.is_visible("Unmute") and not tab.is_visible("March on")
}
