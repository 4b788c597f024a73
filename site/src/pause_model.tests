// Compares the page with a slow model of pausing, which is written from README.md's rules.
import test_tabs { BrowserTab, css, wait }
import ./playing { Prompt, prompt, start }

with test_tabs

type Key = right | up | down
type Step = toggle(Key) | press_p | press_escape | click | restart | leave_window
type Steps = List<Step> where it.size <= 8

type Mode = marching | paused | waiting

data Model { mode: Mode = :marching, down: Set<Key> = Set(), held: Set<Key> = Set() }

fn Model.take_step(edit self, tab: BrowserTab, step: Step) {
  match step {
    :toggle(key) if @down.has(key) => {
      tab.key_up(key.name)
      _ = @down.swap_remove(key)
      _ = @held.swap_remove(key)
    }
    :toggle(key) => {
      tab.key_down(key.name)
      @down.add(key)
      @held.add(key)
    }
    :press_p | :press_escape | :click => {
      if step == :click {
        tab.click(if @mode == :paused { "March on" } else { "Pause" })
      } else {
        tab.press(if step == :press_p { "p" } else { "escape" })
      }

      @mode = if @mode == :paused { :waiting } else { :paused }
    }
    :restart => {
      tab.press("r")
      @mode = :marching
    }
    :leave_window => {
      tab.hide()
      tab.show()
      @held = Set()
      @mode = :paused
    }
  }

  if @mode == :waiting and @held.size > 0 { @mode = :marching }
}

fn street(tab: BrowserTab) -> List<Text?> {
  [".road", ".mayor", ".neck", ".nose", ".band"].map(it => tab.attribute(css(it), "transform"))
}

test "the street stands still from a pause until a move is held, and says so" (steps: Steps) {
  set_time_limit(120s)
  tab = start("Market Day")
  tab.set_frame_rate(10)
  var model = Model {}
  for step in [Step.toggle(:right)] + steps {
    before = street(tab)
    model.take_step(tab, step)
    expect step == :restart or street(tab) == before
    before_waiting = street(tab)
    wait(300ms)

    is_on_line = tab.attribute(css(".road"), "transform") == "translate(190.0 0)"
    if model.mode != :marching or not is_on_line {
      expect (street(tab) == before_waiting) == (model.mode != :marching)
    }

    expect tab.is_visible("March on") == (model.mode == :paused)
    expect prompt(tab) == match model.mode {
      :marching | :waiting if is_on_line => some(Prompt.set_off)
      :waiting => some(Prompt.go_on)
      else => none
    }
  }
}
