// Dragging a letter to a puppet, or to its tray.
import browser
import extra/sortable/dragging
import ../rules/alphabet { Letter }
import ../rules/division { Puppet }
import ./controls { puppet_of }
import ./director
import ./fingers
import ./rehearsal

pub live drag = dragging.drag<Letter>(
  on.lift: lift(value),
  on.follow: aim(),
  on.drop: let_go(),
  on.cancel: cancel(),
)

// The puppet that would get the letter if it were dropped now.
pub var target: Puppet? = none

pub fn begin(letter: Letter, event: PointerEvent) {
  if director.mode == :rehearse { @drag.begin(letter, event.handle, on_handle: true) }
}

// A key or a second finger can end the rehearsal while the first finger is still on a letter.
task end_with_the_rehearsal {
  run while director.mode != :rehearse

  @drag.stop()
  @target = none
}

fn lift(letter: Letter) {
  fingers.make_way_for_a_drag()
  rehearsal.pick_up(letter)
  aim()
}

fn aim() {
  under = document.element_from_point(@drag.pointer.x, @drag.pointer.y)
  @target = if under is some(element) { puppet_of(element) } else { none }
}

fn let_go() {
  // A key may have dealt with the letter while it was in the air.
  if @target is some(puppet) and rehearsal.held is not none {
    director.tap(puppet)
  } else {
    cancel()
  }

  @target = none
}

fn cancel() {
  @target = none
  rehearsal.put_back()
}
