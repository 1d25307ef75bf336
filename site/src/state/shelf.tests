import test_tabs { BrowserTab, css, open_tab, wait }
import ../driver {
  Silence, address_of, mend_first_play, tally, tap_out, watch_performance, first_opening,
  choose_own_play, choose_play, give, notices, own_plays, stage, title, trays, win_by_hints,
  alphabetical, deal_as, mix_ups, write, act_on,
}
import ../loudspeaker { Loudspeaker }
import ../rules/helpers { maya, molly, titled }

with test_tabs, Loudspeaker = Silence {}

const lolly = titled("Lolly and Molly met a hippopotamus.")

fn key_of(draft: Draft) -> Text { "script/{draft.fingerprint()}" }

test "staging a play again opens it as it was left, and lists it once" {
  set_time_limit(120s)
  tab = open_tab("/")
  stage(tab, maya)
  win_by_hints(tab)
  left = trays(tab)
  stage(tab, molly)
  stage(tab, Draft { ..maya, script: " " + maya.script.upper_ascii() })
  for _ in 0..2 {
    expect title(tab) == "For Maya" and trays(tab) == left
    expect own_plays(tab) == ["A Trifle ☆☆☆", "For Maya ★★★"]
    tab.reload()
  }
}

test "Rewrite makes another play, and the original stays" {
  set_time_limit(120s)
  tab = open_tab("/")
  stage(tab, molly)
  deal_as(tab, alphabetical)
  act_on(tab, 1, "Rewrite")
  expect tab.value("Title") == molly.title and tab.value("Script") == molly.script
  tab.type("Script", lolly.script)
  tab.click("Stage it")
  expect own_plays(tab).size == 2 and trays(tab) != alphabetical
  deal_as(tab, alphabetical)
  expect mix_ups(tab) == ["LOLLY", "LET"]
  choose_own_play(tab, 2)
  expect mix_ups(tab) == ["MOLLY", "LET"]
}

test "Rewrite asks before it replaces a draft, unless its play is saved" {
  set_time_limit(120s)
  tab = open_tab("/")
  stage(tab, maya)
  write(tab, each(molly, Draft { ..molly, script: "" }, Draft { ..molly, title: "" }))
  written = (tab.value("Title"), tab.value("Script"))
  tab.click("Close")
  act_on(tab, 1, "Rewrite")
  tab.click("Keep my draft")
  tab.click("Write a play")
  expect (tab.value("Title"), tab.value("Script")) == written
  tab.click("Close")
  act_on(tab, 1, "Rewrite")
  tab.click("Replace it")
  tab.click("Close")
  act_on(tab, 1, "Rewrite")
  expect tab.value("Script") == maya.script and tab.is_checked("hall")
}

test "Rewrite asks before it replaces the only copy of a play that couldn't be saved" {
  set_time_limit(120s)
  tab = open_tab("/")
  stage(tab, Draft { ..titled("Thank you"), title: "First" })
  write(tab, Draft { ..titled("Merry Christmas"), title: "For Maya" })
  is_full = each(true, false)
  tab.set_storage_full(is_full)
  tab.click("Stage it")
  act_on(tab, 2, "Rewrite")
  expect tab.is_visible("Replace your draft?") == is_full
  if not is_full { return }

  // The page says the same after a reload, when it can't know that the play was staged.
  for _ in 0..2 {
    expect tab.is_visible("The play that you were writing hasn’t been saved, and will be lost.")
    tab.click("Keep my draft")
    tab.reload()
    tab.click("Playbill")
    tab.click("Write a play")
    expect (tab.value("Title"), tab.value("Script")) == ("For Maya", "Merry Christmas")
    tab.click("Close")
    act_on(tab, 1, "Rewrite")
  }
}

// What may have become of the play that's in the form.
type Fate =
  | unstaged
  | saved
  | no_room
  | no_room_for_the_draft
  | deleted
  | damaged
  | written_elsewhere

test "Rewrite asks exactly when the draft holds a play that a new tab wouldn't list" {
  set_time_limit(120s)
  (fate, is_heard) = (Fate.all[each(0..Fate.all.size)], each(true, false))
  tab = open_tab(address_of(molly))
  if fate == :no_room_for_the_draft { tab.set_storage_full(true) }
  if fate == :written_elsewhere {
    tab.store(:local, "draft", json.encode(maya), is_heard)
  } else {
    write(tab, maya)
    tab.click("Close")
  }

  if fate == :no_room { tab.set_storage_full(true) }
  if fate is not (:unstaged | :written_elsewhere) { stage(tab, maya) }

  // Saving a play clears the form, and Rewrite fills it again.
  if fate is :saved | :deleted | :damaged {
    act_on(tab, 1, "Rewrite")
    tab.click("Close")
  }

  if fate == :deleted { tab.store(:local, key_of(maya), none, is_heard) }
  if fate == :damaged { tab.store(:local, key_of(maya), "nonsense", is_heard) }

  tab.click("Playbill")
  tab.click(css(`[aria-label="A Trifle"] button`, text: "Rewrite"))
  has_asked = tab.is_visible("Replace your draft?")
  expect has_asked == not own_plays(open_tab("/")).has("For Maya ☆☆☆")
  if has_asked {
    tab.click("Keep my draft")
    tab.click("Write a play")
  }

  expect tab.value("Script") == if has_asked { maya.script } else { molly.script }
}

test "damaged letters and stars lose no script, and one unreadable script loses no other" {
  set_time_limit(120s)
  tab = open_tab("/")
  choose_play(tab, 2)
  nine_stars = tab.stored(:local, "progress").map(it => it.replace(`"best":0`, `"best":9`))
  for written in [maya, molly, lolly] { tab.visit(address_of(written)) }
  tab.store(:local, "progress", nine_stars)
  tab.reload()
  expect notices(tab)
    == ["Your saved letters and stars couldn’t be read, so every play starts afresh."]
  expect first_words(tab) == ["LOLLY", "MOLLY", "HAPPY"]

  win_by_hints(tab)
  (sound, damaged) = each(("}", ""), ("hall", "mall"), ("cake", "c4ke"), ("cake", "hat"))
  tab.store(
    :local,
    key_of(maya),
    tab.stored(:local, key_of(maya)).map(it => it.replace(sound, damaged)),
  )
  tab.reload()
  expect title(tab) == "The King and the Frog" and first_words(tab) == ["LOLLY", "MOLLY"]
  tab.visit(address_of(maya))
  expect own_plays(tab) == ["For Maya ★★★", "A Trifle ☆☆☆", "A Trifle ☆☆☆"]
}

// Opens each of the player's own plays.
fn first_words(tab: BrowserTab) -> List<Text> {
  List.filled_by(own_plays(tab).size, at => {
    choose_own_play(tab, at + 1)
    tab.texts(css(".script p:first-child .word:first-child .letter")).join("")
  })
}

test "a saved script that would be refused doesn't open" {
  draft = titled(each("No? So do go, ho!", "Something!", "42"))
  tab = open_tab("/")
  tab.store(:local, key_of(draft), json.encode(OwnPlay { draft, place: u32.max_value() }))
  tab.store(:local, "progress", json.fill(`{"current_own":?}`, draft.fingerprint()))
  tab.reload()
  choose_own_play(tab, 1)
  expect title(tab) == "The King and the Frog"
  expect notices(tab) == ["The troupe can’t stage that play any more. Try rewriting it."]
  stage(tab, molly)
  expect own_plays(tab).size == 2 and notices(tab).is_empty()
}

fn delete(tab: BrowserTab, row: Int) {
  act_on(tab, row, "Delete")
  tab.click("Delete it")
  tab.click("Close")
}

test "Delete asks first, and leaves the other plays alone" {
  set_time_limit(120s)
  tab = open_tab("/")
  stage(tab, lolly)
  stage(tab, molly)
  win_by_hints(tab)
  left = trays(tab)
  act_on(tab, 1, "Delete")
  tab.click("Keep it")
  tab.click("Close")
  delete(tab, 2)
  expect tab.is_visible("Encore")
  tab.reload()
  expect trays(tab) == left and own_plays(tab) == ["A Trifle ★★★"]
}

test "keys do nothing behind the playbill, once the button that had the focus is deleted" {
  tab = open_tab("/")
  stage(tab, molly)
  act_on(tab, 1, "Delete")
  tab.click("Delete it")
  give(tab, "F", 2)
  tab.click("Close")
  expect trays(tab) == first_opening
}

test "every tab leaves a deleted play, and none brings it back" {
  set_time_limit(120s)
  first = open_tab("/")
  mend_first_play(first)
  watch_performance(first)
  stage(first, maya)
  opening = trays(first)
  win_by_hints(first)
  second = open_tab("/")
  second.click("Curtain up")
  second.click("Tap it for me")
  wait(8s)
  expect title(second) == "For Maya" and tally(second)[0] == "6 of 17 words spoken"

  delete(first, 1)
  wait(1m)
  for (tab, letter) in [(first, "Q"), (second, "Z")] {
    expect title(tab) == "The King and the Frog"
    give(tab, letter, 1)
    tab.reload()
    expect own_plays(tab).is_empty()
  }

  first.visit(address_of(maya))
  first.click("Playbill")
  expect first.texts(css(".listing .stars")) == ["★★★"] + List<Text>.filled(7, "☆☆☆")
  first.click("Close")
  expect trays(first) == opening
}

test "a tab that slept through a deletion leaves the play, and saves nothing of it" {
  set_time_limit(120s)
  tab = open_tab("/")
  stage(tab, molly)
  opening = trays(tab)
  deal_as(tab, alphabetical)
  for key in [key_of(molly), "progress"] { tab.store(:local, key, none, is_heard: false) }
  if each(false, true) {
    give(tab, "A", 2)
  } else {
    tab.hide()
    tab.show()
  }

  expect title(tab) == "The King and the Frog" and own_plays(tab).is_empty()
  stage(tab, molly)
  expect trays(tab) == opening
}
