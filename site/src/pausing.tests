import test_tabs { BrowserTab, css, wait }
import ./playing { choose, start }
import ./rules/walker { Sidestep }

with test_tabs

test "a pause with the right arrow held doesn't make him approve the next petition" {
  tab = start("Market Day")
  tab.key_down("right")
  wait(4s)
  tab.press("p")
  tab.press("p")

  // Someone who sees him stop presses the key again.
  wait(300ms)
  tab.key_up("right")
  tab.key_down("right")
  wait(2s)
  expect tab.texts(css(".stamp")) == ["Undecided"]
}

table Key | button: Str {
  right   | "walk"
  up      | "up"
  down    | "down"
}

type Step = toggle(Key) | press_p | press_escape | click | restart | leave_window
type Steps = List<Step> where it.size <= 12

test "a move is held for just as long as its key, unless the window is left" (steps: Steps) {
  set_time_limit(120s)
  tab = start("Market Day")
  var down = Set<Key>(), forgotten = Set<Key>()
  for step in steps {
    match step {
      :toggle(key) if down.has(key) => {
        tab.key_up(key.name)
        _ = down.swap_remove(key)
        _ = forgotten.swap_remove(key)
      }
      :toggle(key) => {
        tab.key_down(key.name)
        down.add(key)
      }
      :press_p => tab.press("p")
      :press_escape => tab.press("escape")
      :click => tab.click(if tab.is_visible("March on") { "March on" } else { "Pause" })
      :restart => tab.press("r")
      :leave_window => {
        tab.hide()
        tab.show()
        forgotten = copy down
      }
    }

    for key in Key.all {
      is_held = tab.count(css(".held.{key.button}")) == 1
      expect is_held == (down.has(key) and not forgotten.has(key))
    }
  }
}

test "a button that's let go during a pause, or left behind on the street, isn't held afterward" {
  set_time_limit(120s)
  leaves_street = each(false, true)
  tab = start("Market Day")
  tab.hover("Hold to walk")
  tab.pointer_down()
  tab.press("p")
  expect tab.count(css(".held")) == 1
  if leaves_street { tab.press_in("All parades", "enter") }
  tab.pointer_up()
  if leaves_street { choose(tab, "Market Day") } else { tab.click("March on") }
  expect tab.count(css(".held")) == 0
}

fn hold_button(tab: BrowserTab, label: Str) {
  tab.hover(label)
  tab.pointer_down()
}

test "letting go of the button to click March on doesn't make him approve the next petition" {
  set_time_limit(120s)
  tab = start("Market Day")
  hold_button(tab, "Hold to walk")
  wait(4s)
  tab.press("p")
  readings = tab.texts(css(".reading"))
  tab.pointer_up()
  tab.click("March on")
  wait(10s)
  expect tab.texts(css(".distance")) == ["2 m"] and tab.texts(css(".reading")) == readings
  hold_button(tab, "Hold to walk")
  wait(3s)
  expect tab.texts(css(".stamp")) == ["Undecided"]
}

test "coming back to the window with the key up doesn't make him approve the next petition" {
  tab = start("Market Day")
  tab.key_down("right")
  wait(4s)
  tab.hide()
  tab.show()
  tab.key_up("right")
  tab.click("March on")
  wait(500ms)
  tab.key_down("right")
  wait(3s)
  expect tab.texts(css(".stamp")) == ["Undecided"]
}

type Tenths = Int where 1 <= it <= 20
data Leg { is_walking: Bool, sidestep: Sidestep, tenths: Tenths }
type Legs = List<Leg> where it.size <= 3

fn keys_for(is_walking: Bool, sidestep: Sidestep) -> List<Text> {
  var keys = List<Text>()
  if is_walking { keys.push("right") }
  if sidestep != :straight { keys.push(sidestep.name) }
  keys
}

type Interruption = by_key | by_button | by_leaving

// Plays the legs, and then walks on with one sidestep held. Returns how wide each
// swing was at each petition, and the rating, as the paper prints them.
fn evidence(
  tab: BrowserTab,
  legs: Legs,
  last_sidestep: Sidestep,
  interruption: Interruption?,
) -> List<Text> {
  wait(200ms)
  var held = List<Text>()
  for leg in legs {
    for key in held { tab.key_up(key) }
    held = keys_for(leg.is_walking, leg.sidestep)
    for key in held { tab.key_down(key) }
    wait(100ms * leg.tenths)
  }

  match interruption {
    none => {}
    some(:by_key) => tab.press("p")
    some(:by_button) => tab.click("Pause")
    some(:by_leaving) => {
      tab.hide()
      tab.show()
    }
  }

  for key in held { tab.key_up(key) }
  if interruption is some(way) {
    wait(1m)
    if way == :by_key { tab.press("p") } else { tab.click("March on") }
    wait(3s)
  }

  for key in keys_for(true, last_sidestep) { tab.key_down(key) }
  wait(45s)
  for key in keys_for(true, last_sidestep) { tab.key_up(key) }
  tab.texts(css(".story .evidence, .approval"))
}

test "every answer is what it would have been without the pause" (
  legs: Legs,
  last_sidestep: Sidestep,
  interruption: Interruption,
) {
  set_time_limit(300s)
  tab = start("Goose Fair")
  tab.set_frame_rate(10)
  tab.press("r")
  unpaused = evidence(tab, legs, last_sidestep, none)
  tab.click("Walk it again")
  expect unpaused.size == 9 and evidence(tab, legs, last_sidestep, interruption) == unpaused
}
