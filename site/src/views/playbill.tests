import test_tabs { css, open_blank_tab, open_tab, wait }
import ../driver {
  Silence, choose_play, first_opening, give, listings, mend_first_play, open_on, review, take_hints,
  tally, title, trays, watch_performance,
}
import ../loudspeaker { Loudspeaker }

with test_tabs, Loudspeaker = Silence {}

test "each play keeps its own letters, even after a reload" {
  tab = open_tab("/")
  mend_first_play(tab)
  choose_play(tab, 2)
  expect trays(tab) == "BGJLOP CQVWY AIKSX DEMNR FHTUZ" and tab.is_disabled("Undo")
  give(tab, "Q", 1)
  tab.reload()
  expect title(tab) == "The Owl in Love" and trays(tab) == "BGJLOPQ CVWY AIKSX DEMNR FHTUZ"
  choose_play(tab, 1)
  expect tally(tab) == ["13 of 13 words right", "2 letters moved, par 2"]
}

test "a worse performance takes no stars away" {
  tab = open_tab("/")
  mend_first_play(tab)
  expect listings(tab)[0] == "1. The King and the Frog ☆☆☆"
  watch_performance(tab)
  tab.click("Back to rehearsal")
  tab.click("Start over")
  watch_performance(tab)
  tab.click("Next play")
  expect title(tab) == "The Owl in Love"
  expect listings(tab)[..2] == ["1. The King and the Frog ★★★", "2. The Owl in Love ☆☆☆"]
}

test "a change of play forgets the chosen word and the held letter, and stops the show" {
  tab = open_tab("/")
  choose_play(tab, 7)
  tab.click("END")
  tab.press("k")
  choose_play(tab, 1)
  expect tab.count(css(".forecast")) == 0 and tab.is_visible("instead of KING")
  tab.click("Curtain up")
  tab.click("Tap it for me")
  choose_play(tab, 2)
  tab.click("Curtain up")
  wait(10s)
  expect tally(tab)[0] == "0 of 18 words spoken"
}

test "the first made-up play always has the same opening and par" {
  tab = open_tab("/")
  tab.click("Playbill")
  tab.click("Make up a new play")
  expect title(tab) == "The Calm Witch’s Crown" and trays(tab) == "GLNQRX AIPTVW CKZ BEFJMO DHSUY"
  expect tally(tab) == ["19 of 28 words right", "0 letters moved, par 3"]
}

test "a made-up play is the same after a reload, and hints lead to three stars" {
  tab = open_tab("/")
  for _ in 0..2 {
    tab.click("Playbill")
    tab.click("Make up a new play")
  }

  tab.reload()
  expect title(tab) == "The Lazy Mouse’s Harp"
  take_hints(tab)
  watch_performance(tab)
  expect review(tab)[0] == "A triumph! ★★★"
  expect listings(tab)[7..] == ["8. The Calm Witch’s Crown ☆☆☆", "9. The Lazy Mouse’s Harp ★★★"]
}

test "two tabs keep their own plays, and share their stars" {
  (first, second) = (open_tab("/"), open_tab("/"))
  mend_first_play(first)
  first.click("Curtain up")
  first.click("Tap it for me")
  choose_play(second, 3)
  wait(1m)
  give(second, "A", 1)
  expect title(first) == "The King and the Frog"
  expect listings(second)[0] == "1. The King and the Frog ★★★"
}

test "Next play follows this tab's play, and not the one that another tab saved" {
  (first, second) = (open_tab("/"), open_tab("/"))
  watch_performance(first)
  choose_play(second, 5)
  first.click("Next play")
  expect title(first) == "The Owl in Love"
}

test "the game can be played when its save is damaged, and there's no room for another" {
  tab = open_blank_tab()
  tab.store(:local, "progress", each("nonsense", `{"current":0}`))
  tab.set_storage_full(true)
  tab.visit("/")
  expect trays(tab) == first_opening
  mend_first_play(tab)
  expect tally(tab)[0] == "13 of 13 words right"
}

const lost_save = "Your saved letters and stars couldn’t be read, so every play starts afresh."

test "the player is told of a damaged save, until there's a new one" {
  tab = open_tab("/")
  expect not tab.is_visible(lost_save)
  mend_first_play(tab)
  watch_performance(tab)
  choose_play(tab, 2)
  damaged = tab.stored(:local, "progress").map(it => it.replace(`"best":0`, `"best":9`))
  tab.store(:local, "progress", damaged)
  for _ in 0..2 {
    tab.reload()
    expect tab.is_visible(lost_save) and trays(tab) == first_opening
  }

  expect listings(tab).all(listing => listing.ends_with("☆☆☆"))
  give(tab, "F", 2)
  tab.reload()
  expect trays(tab) == "EKMT FGIRVZ HJPSY ANOUWX BCDLQ" and not tab.is_visible(lost_save)
  expect tab.stored(:local, "progress.unread") == damaged
}

test "the news of a damaged save can be dismissed, which leaves the save and the keys alone" {
  damaged = each("nonsense", "", "null", `{"current":0}`)
  tab = open_on(:mouse, save: damaged)
  expect tab.is_visible(lost_save)
  tab.click("Dismiss")
  expect not tab.is_visible(lost_save) and tab.stored(:local, "progress") == some(damaged)
  mend_first_play(tab)
  expect tally(tab)[0] == "13 of 13 words right" and not tab.is_visible(lost_save)
}

test "Next play goes back to the first after the last that a save can name" {
  tab = open_on(:mouse, save: `{"current":9223372036854775807}`)
  watch_performance(tab)
  tab.click("Next play")
  expect title(tab) == "The King and the Frog"
}

test "a play has its own backdrop, and choosing it again disturbs nothing" {
  tab = open_tab("/")
  choose_play(tab, 4)
  expect tab.attribute(css("[data-scene]"), "data-scene") == some("sea")
  give(tab, "H", 1)
  choose_play(tab, 4)
  expect tab.is_enabled("Undo")
}
