// A button that a second thumb can press. A browser makes no click of a tap while another finger is
// down, so this hears those taps for itself.
import browser

// The latest touch on a button, with how many other fingers were down as it began. It's `tapped`
// once it has lifted from the button, which one that slides off or turns into a scroll never does.
type Touch = begun(others: Int) | tapped(others: Int)

fn Touch.after_lift(self, event: PointerEvent) -> Touch {
  :begun(others) | :tapped(others) = self
  is_tap = event.touch and 0.0 <= event.x <= event.width and 0.0 <= event.y <= event.height
  if is_tap { :tapped(others) } else { :begun(others) }
}

// A lone tap is left to be a click, so that a double tap is still known for one.
table is_tap_in_company(touch: Touch, fingers_left: Int) -> Bool {
  :begun(_)  | _ => false
  :tapped(0) | 0 => false
  :tapped(_) | _ => true
}

pub view TapButton(on.press, children: view(), ...button) {
  var touch = Touch.begun(0)

  <button
    on.click={on.press()}
    on.touchstart={@touch = :begun(fingers_down(event.handle) - 1)}
    on.pointerup={@touch = @touch.after_lift(event)}
    on.touchend={
      if not is_tap_in_company(@touch, fingers_down(event.handle)) { return }

      // Any click that followed would press this again, or whatever has come up in its place.
      event.prevent_default()
      on.press()
    }
    ...
  >
    children()
  </button>
}

fn fingers_down(event: EventHandle) -> Int {
  browser.event_of(event)?.as<TouchEvent>()?.touches.size else panic("that wasn't a touch")
}
