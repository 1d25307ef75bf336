// Tapping with a whole hand. A browser sends a click for a lone finger, but none for fingers that
// were down together, so their taps are made here.
import browser
import ../rules/division { Puppet }
import ./director

data Finger { id: Int, puppet: Puppet }

// The fingers that are on a puppet and have yet to tap it, in the order that they landed.
var waiting = List<Finger>()
var have_overlapped = false

pub fn land(event: PointerEvent) {
  if not event.touch { return }

  touch = browser.event_of(event.handle)?.as<browser.PointerEvent>() else panic("the event is over")
  @have_overlapped = not touch.is_primary
  if touch.is_primary { @waiting.clear() }
  if director.mode != :rehearse and puppet_under(touch) is some(puppet) {
    @waiting.push(Finger { id: event.id, puppet })
  }
}

// Until a finger lifts, it may still be the start of a scroll or a pinch.
pub fn lift(event: PointerEvent) {
  at = @waiting.find_where(finger => finger.id == event.id) else return
  for _ in 0..=at {
    finger = @waiting.remove(0)
    if @have_overlapped { director.tap(finger.puppet) }
  }
}

pub fn cancel() { @waiting.clear() }

// Only what a click would tap counts, and not the bare part of a tray.
fn puppet_under(touch: browser.PointerEvent) -> Puppet? {
  touched = try touch.target?.as<Element>()
  control = try touched.closest("button, g")
  holder = try control.closest("[data-puppet]")
  Puppet.from_name(try holder.get_attribute("data-puppet"))
}
