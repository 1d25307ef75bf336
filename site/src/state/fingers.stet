// Tapping with a whole hand. A browser sends a click for a lone finger, but none for fingers that
// were down together, so their taps are made here.
import browser
import ./carrying
import ./controls { Control, control_of }
import ./director

// A browser lets a lone finger stray about this many pixels, and still sends its click.
const wobble = 15.0

data Finger {
  id: Int,
  control: Control,
  x: F64,
  y: F64,
  has_strayed: Bool = false,
  has_lifted: Bool = false,
}

// The fingers that landed on a control and have yet to tap it, in the order that they landed.
var waiting = List<Finger>()

// Whether a second finger has landed since the screen was last bare. If not, a click makes the tap.
var have_overlapped = false

// A finger anywhere on the page costs the others their clicks.
pub fn listen() {
  document.on_pointerdown(touch => if touch.pointer_type == "touch" { land(touch) }, capture: true)
  document.on_pointermove(touch => slide(touch), capture: true)
  document.on_pointerup(touch => lift(touch), capture: true)
  document.on_pointercancel(_ => @waiting.clear(), capture: true)
}

fn land(touch: browser.PointerEvent) {
  // A finger is primary only if it lands on a bare screen. So the browser does the counting, even
  // of fingers that are on no control, and so aren't waiting.
  @have_overlapped = not touch.is_primary
  if touch.is_primary { @waiting.clear() }
  touched = touch.target?.as<Element>() else return
  control = control_of(touched) else return
  @waiting.push(Finger { id: touch.pointer_id, control, x: touch.client_x, y: touch.client_y })
}

fn slide(touch: browser.PointerEvent) {
  at = @waiting.find_where(finger => finger.id == touch.pointer_id) else return
  if (touch.client_x - @waiting[at].x).hypot(touch.client_y - @waiting[at].y) > wobble {
    @waiting[at].has_strayed = true
  }
}

fn lift(touch: browser.PointerEvent) {
  at = @waiting.find_where(finger => finger.id == touch.pointer_id) else return
  @waiting[at].has_lifted = true
  if not carrying.drag.is_lifted { take_turns() }
}

task resume_after_a_drag {
  run while not carrying.drag.is_lifted

  take_turns()
}

// Until some finger lifts, those that are down may still be the start of a scroll or a pinch.
fn take_turns() {
  while @waiting.any(finger => finger.has_lifted) and not may_drag(@waiting[0]) { tap_next() }
}

// The fingers that landed before the one that has begun to drag have their turns first.
pub fn make_way_for_a_drag() {
  while @waiting.first() is some(finger) and not may_drag(finger) { tap_next() }
}

fn may_drag(finger: Finger) -> Bool {
  director.mode == :rehearse and finger.control is :letter(_) and not finger.has_lifted
}

fn tap_next() {
  finger = @waiting.remove(0)
  if not @have_overlapped or finger.has_strayed { return }

  match finger.control {
    :puppet(puppet) => director.tap(puppet)
    :letter(letter) => director.press_tile(letter)
    :say_it => director.end_word()
  }
}
