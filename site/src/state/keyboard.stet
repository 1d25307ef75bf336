// What the keys of a real keyboard do.
import browser
import widgets/shortcuts { Command, Listener }
import ../rules/alphabet { parse_letter }
import ../rules/division { Puppet }
import ./director
import ./rehearsal

pub type Shortcut = tap(Puppet) | undo | put_back | end_word

const commands: List<Command<Shortcut>> = Puppet.all.map(tap_command) + [
  Command { id: :undo, label: "Undo", keys: "backspace" },
  Command { id: :put_back, label: "Put a letter back", keys: "escape" },
]

// At other times, Space is left to press the button that has the focus.
pub const ad_lib_commands: List<Command<Shortcut>> =
  commands + [Command { id: :end_word, label: "End an ad-libbed word", keys: "space" }]

fn tap_command(puppet: Puppet) -> Command<Shortcut> {
  Command { id: :tap(puppet), label: "Tap {puppet.title}", keys: "{puppet.number}" }
}

var listener = Listener()

pub fn press(event: KeyEvent) {
  // This keeps the browser from acting on the key, so it has to hear the repeats too.
  shortcut = @listener.press(
    by_position(event),
    if director.mode == :ad_lib { ad_lib_commands } else { commands },
  )

  // A finger that rests on a key has tapped it once.
  if event.repeat { return }

  match shortcut {
    some(:tap(puppet)) => director.tap(puppet)
    some(:undo) => director.take_back()
    some(:put_back) => rehearsal.put_back()
    some(:end_word) => director.end_word()
    none => press_letter(event)
  }
}

// Without Shift, the top row's first five keys count as their digits, whatever they type.
fn by_position(event: KeyEvent) -> KeyEvent {
  puppet = Puppet.all.first_where(it => event.code == "Digit{it.number}") else return event
  digit = "{puppet.number}"
  if event.key == digit or event.shift or has_alt_graph(event) { return event }

  KeyEvent { ..event, key: digit }
}

// AltGr is the right Alt of many layouts, but `event.alt` may leave it out.
fn has_alt_graph(event: KeyEvent) -> Bool {
  pressed =
    browser.event_of(event.handle)?.as<browser.KeyboardEvent>() else panic("the event is over")
  pressed.get_modifier_state("AltGraph")
}

fn press_letter(event: KeyEvent) {
  if director.mode != :rehearse or event.ctrl or event.meta or event.alt { return }
  letter = parse_letter(event.key) else return
  event.prevent_default()
  rehearsal.toggle(letter)
}
