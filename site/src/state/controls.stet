// What's under a pointer, for the gestures that bring no click: a drop, and fingers that overlap.
// The views mark their elements for this:
// - `data-puppet` is on a puppet's tray, and on its figure on the stage.
// - `data-letter` is on each button for a letter.
// - `data-say-it` is on the button that ends an ad-libbed word.
import browser
import ../rules/alphabet { Letter, parse_letter }
import ../rules/division { Puppet }

pub type Control = puppet(Puppet) | letter(Letter) | say_it

// The puppet whose tray or figure this is any part of.
pub fn puppet_of(element: Element) -> Puppet? {
  holder = try element.closest("[data-puppet]")
  Puppet.from_name(try holder.get_attribute("data-puppet"))
}

// Only what a click would press counts, and not the bare part of a tray.
pub fn control_of(element: Element) -> Control? {
  pressed = try element.closest("button, g")
  if pressed.has_attribute("data-say-it") { return :say_it }
  if pressed.get_attribute("data-letter") is some(letter) {
    return :letter(try parse_letter(letter))
  }

  :puppet(try puppet_of(pressed))
}
