// What each size of screen shows, and what it scrolls to.
import test_tabs { BoundingBox, BrowserTab, css, open_tab, wait }
import ./driver {
  Device, Silence, act_on, address_of, alphabetical, bubble, choose_play, deal_as, give,
  mend_first_play, mended_taps, open_on, review, take_hints, tap_out, title, watch_performance,
  win_by_hints, write,
}
import ./loudspeaker { Loudspeaker }
import ./rules/draft { Draft }
import ./rules/helpers { bears, molly, titled }

with test_tabs, Loudspeaker = Silence {}

fn is_within(inner: BoundingBox, outer: BoundingBox) -> Bool {
  outer.x <= inner.x
    and inner.x + inner.width <= outer.x + outer.width
    and outer.y <= inner.y
    and inner.y + inner.height <= outer.y + outer.height
}

data Phone { tab: BrowserTab, window: BoundingBox }

fn Phone.new(tab: BrowserTab, width: Int, height: Int) -> Phone {
  tab.resize(width, height)
  Phone { tab, window: BoundingBox { x: 0.0, y: 0.0, width: F64(width), height: F64(height) } }
}

const regions: List<Text> = ["header", ".stage", ".book", ".ledge", ".trays"]

// Whether each of the parts is wholly in the window and its own region, and clear of the others.
// The book may run on behind the keys, where it covers nothing.
fn Phone.shows(self, region: Str, parts: Str) -> Bool {
  own = @tab.bounding_box(css(region))
  others = @tab.bounding_boxes(css(regions.filter(it => it != region and it != ".book").join(", ")))
  @tab.bounding_boxes(css(parts)).all(
    part => is_within(part, @window)
      and is_within(part, own)
      and not others.any(other => part.overlaps(other))
  )
}

// This is what it means for the game to fit. `inspect` in test/screens.mjs checks the same things
// inside the page, which is quick enough for a thousand layouts, so change the two together.
fn Phone.expect_the_whole_game(self) {
  expect @shows("header", "header > h1, header > button")
  expect @shows(".stage", ".puppet, .bubble")
  expect @shows(".book", "#play-title, .script p:first-child, .script p:first-child .instead")
  expect @shows(".ledge", ".ledge")
  expect @shows(".trays", ".key, .tray .tile")
  expect @tab.bounding_box(css(".stage")).height >= 72.0
  expect not @tab.overflows_horizontally(css("html, .book"))

  // Held sideways, this has no box to measure.
  if @window.width < @window.height { expect not @tab.overflows_horizontally(css(".show")) }

  buttons = @tab.bounding_boxes(css(".key, .tray .tile"))
  expect buttons.size == 5 + 26
  for at, button in buttons {
    expect button.width >= 24.0 and button.height >= 24.0
    expect not buttons[..at].any(other => button.overlaps(other))
  }
}

test "every play opens on the whole game, on any phone and either way up" {
  set_time_limit(180s)
  (width, height) = each(
    (568, 320),
    (608, 360),
    (667, 375),
    (844, 390),
    (932, 430),
    (360, 640),
    (375, 553),
    (375, 600),
    (390, 800),
  )
  tab = open_on(each(Device.mouse, Device.touch_screen))
  phone = Phone(tab, width, height)
  phone.expect_the_whole_game()

  // Play 41 opens with ten letters in one tray, which is the most that a made-up play can.
  for made_up in [8, 41] {
    tab.store(:local, "progress", "\{\"current\":{made_up}}")
    tab.reload()
    expect title(tab) != "The King and the Frog"
    phone.expect_the_whole_game()
  }

  for number in 1..=7 {
    choose_play(tab, number)
    phone.expect_the_whole_game()
  }
}

test "a tall phone opens on Curtain up" {
  set_time_limit(120s)
  tab = open_on(each(Device.mouse, Device.touch_screen))
  expect Phone(tab, 390, 800).shows(".book", ".buttons > *")
}

test "on the smallest phone, the first play can be mended by touch and performed" {
  set_time_limit(180s)
  tab = open_on(:touch_screen)
  phone = Phone(tab, 568, 320)
  for (letter, key) in [("Letter F", "Fox, key 2"), ("Letter H", "Owl, key 4")] {
    tab.tap(letter)
    tab.tap(key)
    phone.expect_the_whole_game()
  }

  tab.tap("Curtain up")
  for digit in mended_taps.replace(" ", "").chars { tab.tap(css(".tray:nth-child({digit}) .key")) }
  wait(5s)
  expect review(tab)[0] == "A triumph! ★★★"
  expect phone.shows(".book", ".review") and phone.shows(".trays", ".key")
}

test "a play opens on the whole game, however far the last one was scrolled" {
  set_time_limit(180s)
  (width, height) = each((844, 390), (375, 600))
  tab = open_tab("/")
  phone = Phone(tab, width, height)
  choose_play(tab, 7)
  tab.focus(css(".pair:last-child .tile:last-child"))
  choose_play(tab, 6)
  phone.expect_the_whole_game()
  watch_performance(tab)
  tab.click("Next play")
  phone.expect_the_whole_game()
}

test "the whole game stays in sight while the board has long news" {
  set_time_limit(120s)
  (width, height) = each((844, 390), (568, 320), (320, 568), (375, 600), (390, 800))
  phone = Phone(open_tab("/"), width, height)
  give(phone.tab, "Q", 1)
  mend_first_play(phone.tab)
  phone.expect_the_whole_game()
}

test "held sideways, the keys and the word to tap stay in sight through a performance" {
  set_time_limit(120s)
  tab = open_tab("/")
  phone = Phone(tab, 844, 390)
  mend_first_play(tab)
  tab.click("Curtain up")
  for digit in mended_taps.replace(" ", "").chars {
    expect phone.shows(".trays", ".key") and phone.shows(".ledge", ".cue-letter")
    tap_out(tab, "{digit}")
  }

  wait(5s)
  expect review(tab)[0] == "A triumph! ★★★"
  expect phone.shows(".book", ".review") and phone.shows(".trays", ".key")
}

test "a tap doesn't move the stage or the keys from under the next finger" {
  set_time_limit(180s)
  (width, height) = each((844, 390), (568, 320), (320, 568), (375, 600), (768, 1024), (1280, 800))
  tab = open_on(:touch_screen, address: address_of(titled("I love Grandmother's hat")))
  tab.resize(width, height)
  for mode in ["Perform", "Ad lib"] {
    tab.click(mode)
    places = tab.bounding_boxes(css(".stage, .key"))
    for _ in 0..20 {
      tab.press("1")
      expect tab.bounding_boxes(css(".stage, .key")) == places
    }
  }
}

test "a letter is 24 pixels each way, even in the narrowest tray" {
  set_time_limit(120s)
  tab = open_tab("/")
  for letter in "GIRVZHJPSYANOUWXBCDL".chars { give(tab, "{letter}", 1) }
  for (width, height) in [(844, 390), (375, 600), (390, 800)] {
    tab.resize(width, height)
    tile = tab.bounding_box("Letter Q")
    expect tile.width >= 24.0 and tile.height >= 24.0
  }
}

test "the news of a damaged save hides none of the game" {
  set_time_limit(120s)
  (width, height) = each((844, 390), (568, 320), (375, 600), (390, 800))
  tab = open_on(:touch_screen, save: "nonsense")
  phone = Phone(tab, width, height)
  expect phone.shows(".banner", ".banner > *")
  if height == 800 { expect phone.shows(".book", ".buttons > *") }
  phone.expect_the_whole_game()
}

test "a play can be written, staged and performed on a phone" {
  set_time_limit(300s)
  (width, height) = each((375, 600), (844, 390))
  written = each(bears, molly)
  tab = open_on(:touch_screen)
  phone = Phone(tab, width, height)
  write(tab, Draft { ..written, script: "" })
  tab.paste("Script", written.script)
  expect is_within(tab.bounding_box(css("dialog")), phone.window)
  expect not tab.overflows_horizontally(css("html, dialog"))
  tab.click("Stage it")
  phone.expect_the_whole_game()
  win_by_hints(tab)
  expect review(tab)[0] == "A triumph! ★★★" and not tab.overflows_horizontally(css("html, .book"))
}

test "twelve letters and their apostrophes fit the bubble and the board" {
  set_time_limit(180s)
  (width, height) = each((375, 600), (844, 390))
  word = each(
    "HIPPOPOTAMUS",
    "WWWWWWWWWWWW",
    "GRANDMOTHER’S",
    "ROCK’N’ROLL",
    "WON’T",
    "W’W’W’W’W’W’W’W’W’W’W’W",
  )
  tab = open_tab(address_of(titled("{word} I")))
  phone = Phone(tab, width, height)
  take_hints(tab)
  tab.click("Curtain up")
  expect phone.shows(".ledge", ".ledge > *") and not tab.overflows_horizontally(css(".cue-letter"))
  digits = tab.texts(css(".cue-letter small")).join("")
  tab.click("Ad lib")
  tap_out(tab, digits)
  expect bubble(tab) == [word] and phone.shows(".ledge", ".ledge .tap, .say")
  [outline, text] = tab.bounding_boxes(css(".bubble rect, .bubble text")) else panic("no bubble")
  expect is_within(text, outline) and not tab.overflows_horizontally(css("html, .book"))
}

test "the word that was missed fits under a mumble, and its rivals fit the stage" {
  set_time_limit(120s)
  (width, height) = each((375, 600), (844, 390))
  (word, rival) = ("W’W’W’W’W’W’W’W’W’W’W’W", "W’W’W’W’W’W’W’W’W’W’W’X")
  tab = open_tab(address_of(titled("Grandmother's {word} {rival} {rival.replace("X", "Y")}")))
  phone = Phone(tab, width, height)
  deal_as(tab, alphabetical)
  tab.click("Curtain up")
  tap_out(tab, "1".repeat(12))
  expect bubble(tab) == ["mmf?", "instead of GRANDMOTHER’S"]
  expect is_within(tab.bounding_box(css(".missed")), tab.bounding_box(css(".bubble rect")))
  tap_out(tab, "5".repeat(12))
  expect tab.texts(css(".runners-up")) == ["Rivals: {rival} and 1 more"]
  expect phone.shows(".stage", ".runners-up text")
}

test "a wide title, a long first line, a crowded tray and long punctuation all fit" {
  set_time_limit(120s)
  (width, height) = each((375, 600), (844, 390))
  tab = open_tab("/")
  phone = Phone(tab, width, height)
  for written in [
    titled("Happy birthday to you, my dear old friend, and may you have many more!"),
    titled("abcdefghijkl bcdefghijklm"),
    Draft { ..molly, title: "W".repeat(40), script: "I\nsay{"!".repeat(490)}" },
  ] {
    tab.visit(address_of(written))
    phone.expect_the_whole_game()
  }

  act_on(tab, 1, "Delete")
  expect not tab.overflows_horizontally(css("dialog"))
}

test "the longest play fits a small phone, with the keys in view" {
  set_time_limit(120s)
  tab = open_tab("/")
  tab.resize(360, 640)
  choose_play(tab, 7)
  expect not tab.overflows_horizontally(css("html, .show"))
  keys = tab.bounding_box(css(".trays"))
  expect keys.y + keys.height <= 640.0
}

test "on a phone, the page scrolls to the stage for a show, and then to the review" {
  set_time_limit(120s)
  tab = open_tab("/")
  tab.resize(390, 700)
  tab.click("Curtain up")
  tab.click("Tap it for me")
  wait(1s)
  expect tab.bounding_box(css(".stage")).y >= tab.bounding_box(css(".show")).y
  wait(30s)
  review = tab.bounding_box(css(".review"))
  expect 0.0 <= review.y and review.y + review.height <= tab.bounding_box(css(".keys")).y
}

test "in a narrow window, Tab doesn't leave the focus behind the keys" {
  set_time_limit(120s)
  tab = open_tab("/")
  tab.resize(900, 900)
  tab.press_in("Rehearse", "tab")
  while not tab.is_focused("Curtain up") { tab.press("tab") }
  expect not tab.bounding_box("Curtain up").overlaps(tab.bounding_box(css(".keys")))
}

test "whatever Tab reaches is in sight, in any window and however tall the trays are" {
  set_time_limit(180s)
  (width, height) = each((360, 640), (900, 700), (740, 360))
  tab = open_tab("/")
  tab.resize(width, height)
  for letter in each("", "GIRHJPANO").chars { give(tab, "{letter}", 1) }
  tab.focus("Playbill")
  while not tab.is_focused("Fox, key 2") {
    tab.press("tab")
    focused = tab.bounding_box(css(":focus"))

    // A whole page of the book may be taller than the room for it, so its first lines will do.
    middle = focused.y + min(focused.height, 120.0) / 2.0
    expect 0.0 < middle < F64(height)

    keys = tab.bounding_box(css(".keys"))
    is_covered = BoundingBox { ..focused, y: middle, height: 1.0 }.overlaps(keys)
    expect is_covered == (tab.count(css(".keys :focus")) == 1)
  }
}
