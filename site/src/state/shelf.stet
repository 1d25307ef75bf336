// The scripts of the player's own plays. Each is saved under its own key, away from the letters and
// stars, so that damage to one thing loses nothing else.
import json { Json }
import storage
import ../rules/draft { Draft }

const prefix = "script/"

// A newer play has a higher place.
pub data OwnPlay { draft: Draft, place: u32 }
OwnPlay is Json { is_saved = true }

// These go by fingerprint. A saved play is none if it can't be read.
var saved: Map<Text, OwnPlay?> = read_all()
pub var unsaved = Map<Text, OwnPlay>()

live other_tabs = storage.watch(prefix, on.outside_change: read_again())

pub live newest_first = (@saved.keys() + @unsaved.keys().filter(it => not @saved.has(it)))
  .filter_map(fingerprint => find(fingerprint).map(play => (fingerprint, play)))
  .sorted_by(((_, play)) => -Int(play.place))

pub fn find(fingerprint: Str) -> OwnPlay? {
  if @saved.get(fingerprint) is some(some(play)) { play } else { @unsaved.get(fingerprint) }
}

// This asks the storage itself, since the tab may have yet to hear that the play has gone.
pub fn is_saved(fingerprint: Str) -> Bool { read_one(fingerprint) is not none }

// A script that's only damaged hasn't been deleted.
pub fn is_deleted(fingerprint: Str) -> Bool {
  not @saved.has(fingerprint) and not @unsaved.has(fingerprint)
}

// A tab that's frozen doesn't hear what the others do.
task read_on_waking {
  loop {
    await Window.wait_for(["visibilitychange", "pageshow"])
    read_again()
  }
}

// Looks for a deletion that this tab has yet to hear of.
pub fn check_on(fingerprint: Str) {
  if @saved.has(fingerprint) and Storage.get(:local, prefix + fingerprint) is none { read_again() }
}

fn read_all() -> Map<Text, OwnPlay?> {
  var found = Map<Text, OwnPlay?>()
  for key in Storage.keys(:local) {
    if key.strip_prefix(prefix) is some(fingerprint) { found[fingerprint] = read_one(fingerprint) }
  }

  found
}

fn read_one(fingerprint: Str) -> OwnPlay? {
  play = try json.try_decode<OwnPlay>(try Storage.get(:local, prefix + fingerprint))

  // Damage may leave a different script, which mustn't get this one's letters and stars.
  if play.draft.fingerprint() == fingerprint { play } else { none }
}

fn read_again() {
  found = read_all()
  @unsaved.retain((fingerprint, _) => found.get(fingerprint) is not some(some(_)))
  @saved = found
}

// A play that's already here keeps its place and its spelling.
pub fn keep(draft: Draft) {
  fingerprint = draft.fingerprint()
  read_again()
  if is_saved(fingerprint) { return }

  place = @newest_first.first().map(((_, newest)) => newest.place.saturating_add(1)) else 0
  play = find(fingerprint) else OwnPlay { draft: draft.tidied(), place }
  if not Storage.set(:local, prefix + fingerprint, json.encode(play)) {
    @unsaved[fingerprint] = play
  }

  read_again()
}

pub fn remove(fingerprint: Str) {
  // This fails only in a browser that allows no storage, where nothing was saved.
  _ = Storage.set(:local, prefix + fingerprint, none)
  _ = @unsaved.swap_remove(fingerprint)
  read_again()
}
