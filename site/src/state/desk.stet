// The play that's being written.
import storage
import ../rules/draft { Draft }
import ../rules/play { Scene }

const blank = Draft { title: "", scene: :pond, script: "" }

live saved = storage.slot("draft", blank)
pub live draft = @saved.value
pub live reading = @draft.read()

pub fn set_title(title: Str) { revise(Draft { ..@draft, title }) }

pub fn set_scene(scene: Scene) { revise(Draft { ..@draft, scene }) }

pub fn set_script(script: Str) { revise(Draft { ..@draft, script }) }

fn revise(revised: Draft) { @saved.set(revised) }
