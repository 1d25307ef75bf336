// The play that's being written.
import storage
import widgets/dialog
import ../rules/draft { Draft }
import ../rules/play { Scene }
import ../rules/staging { Refusal }
import ./foyer
import ./manager
import ./shelf

const blank = Draft { title: "", scene: :pond, script: "" }

live saved = storage.slot("draft", blank)
pub live draft = @saved.value
pub live reading = @draft.read()

var last_refused: (Draft, Refusal)? = none

// Why the draft wasn't staged, until it's changed.
pub live refusal: Refusal? = if @last_refused is some((refused, why)) and refused == @draft {
  why
} else {
  none
}

pub fn set_title(title: Str) { revise(Draft { ..@draft, title }) }

pub fn set_scene(scene: Scene) { revise(Draft { ..@draft, scene }) }

pub fn set_script(script: Str) { revise(Draft { ..@draft, script }) }

fn revise(revised: Draft) {
  @last_refused = none
  @saved.set(revised)
}

pub fn stage() {
  if manager.premiere(@draft) is some(why) {
    @last_refused = (@draft, why)
    Window.scroll_into_view("refusal")
  } else if shelf.is_saved(@draft.fingerprint()) {
    revise(blank)
  }
}

pub action rewrite(original: Draft) {
  skip if running

  // This tab may have slept while another one wrote.
  @saved.read_again()
  is_blank = @reading.draft.title.is_empty() and @reading.draft.script.is_empty()
  if not is_blank and not shelf.is_saved(@draft.fingerprint()) {
    may_replace = await dialog.confirm(
      "Replace your draft?",
      detail: "The play that you were writing hasn’t been saved, and will be lost.",
      accept: "Replace it",
      decline: "Keep my draft",
      is_destructive: true,
    )
    if not may_replace { return }
  }

  revise(original)
  foyer.open(:writing_desk)
}
