// Dragging a letter to a puppet, or to its tray.
import browser
import extra/sortable/dragging
import ../rules/alphabet { Letter }
import ../rules/division { Puppet }
import ./director
import ./fingers
import ./rehearsal

pub live drag = dragging.drag<Letter>(
  on.lift: lift(value),
  on.follow: aim(),
  on.drop: let_go(),
  on.cancel: cancel(),
)

// The puppet that would get the letter if it were dropped now.
pub var target: Puppet? = none

pub fn begin(letter: Letter, event: PointerEvent) {
  if director.mode == :rehearse { @drag.begin(letter, event.handle, on_handle: true) }
}

// A key or a second finger can end the rehearsal while the first finger is still on a letter.
task end_with_the_rehearsal {
  run while director.mode != :rehearse

  @drag.stop()
  @target = none
}

fn lift(letter: Letter) {
  fingers.make_way_for_a_drag()
  rehearsal.pick_up(letter)
  aim()
}

fn aim() { @target = puppet_at(@drag.pointer) }

fn puppet_at(point: dragging.Point) -> Puppet? {
  under = try document.element_from_point(point.x, point.y)
  holder = try under.closest("[data-puppet]")
  Puppet.from_name(try holder.get_attribute("data-puppet"))
}

fn let_go() {
  // A key may have dealt with the letter while it was in the air.
  if @target is some(puppet) and rehearsal.held is not none {
    director.tap(puppet)
  } else {
    cancel()
  }

  @target = none
}

fn cancel() {
  @target = none
  rehearsal.put_back()
}
