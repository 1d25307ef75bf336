import random { Rng }
import test_tabs { BrowserTab, css }
import ../driver { Silence, first_opening, ledge, open_on, tally, trays }
import ../loudspeaker { Loudspeaker }
import ../rules/division { Puppet }

with test_tabs, Loudspeaker = Silence {}

fn open_by_touch(mode: Str, browser: Str = "tab") -> BrowserTab {
  tab = open_on(:touch_screen, browser: browser)
  tab.click(mode)
  tab
}

test "a finger may land on the next key before the last one has lifted" {
  set_time_limit(120s)
  tab = open_by_touch("Perform")
  tab.finger_down("Mouse, key 1", 20.0, 20.0)
  tab.finger_down("King, key 3", 20.0, 20.0, finger: 2)
  tab.finger_up()
  tab.finger_up(finger: 2)
  expect tab.texts(css(".tapped:not(.slipped)")) == ["T1", "H3"]
}

test "a pinch that begins on two puppets taps neither" {
  set_time_limit(120s)
  tab = open_by_touch("Ad lib")
  tab.finger_down("Fox, key 2", 20.0, 20.0)
  tab.finger_down("King, key 3", 20.0, 20.0, finger: 2)
  tab.finger_move("Frog, key 5", 20.0, 20.0, finger: 2)
  tab.finger_up(finger: 2)
  tab.finger_up()
  tab.tap("Owl, key 4")
  expect tab.texts(css(".ledge .tap")) == ["4"]
}

// Touches a puppet's key, one of its letters or its figure on the stage.
fn touch(tab: BrowserTab, key: Int, place: Int, finger: Int) {
  tray = ".tray:nth-child({key})"
  (x, y) = [(222.0, 323.0), (305.0, 277.0), (400.0, 262.0), (495.0, 277.0), (595.0, 348.0)][key - 1]
  match place {
    0 => tab.finger_down(css("{tray} .key"), 20.0, 20.0, finger)
    1 => tab.finger_down(css("{tray} .tile:first-child"), 20.0, 20.0, finger)
    else => tab.finger_down(css(".stage"), x, y, finger)
  }
}

test "each finger on a puppet taps it once, in the order that they landed, however they overlap" {
  set_time_limit(180s)
  var rng = random.new(each(0..4))
  tab = open_by_touch("Ad lib")
  for _ in 0..3 {
    var down = List<Int>(), landed = List<Text>()
    for finger in 1..=6 {
      if rng.chance(0.2) {
        tab.finger_down(css("h1"), 20.0 * F64(finger), 10.0, finger)
      } else {
        key = rng.between(1, 5)
        touch(tab, key, rng.below(3), finger)
        landed.push("{key}")
      }

      down.push(finger)
      while not down.is_empty() and (finger == 6 or rng.chance(0.6)) {
        tab.finger_up(down.remove(rng.below(down.size)))
      }
    }

    expect tab.texts(css(".ledge .tap")) == landed
    tab.press("space")
  }
}

test "a finger may land on Say it before the last key's finger has lifted" {
  set_time_limit(120s)
  tab = open_by_touch("Ad lib")
  tab.resize(390, 750)
  tab.tap("Mouse, key 1")
  tab.tap("King, key 3")
  tab.finger_down("Mouse, key 1", 20.0, 20.0)
  tab.finger_down("Say it", 20.0, 20.0, finger: 2)
  tab.finger_up()
  tab.finger_up(finger: 2)
  tab.tap("Fox, key 2")
  expect tab.texts(css(".transcript, .ledge .tap")) == ["THE", "2"]
  expect Loudspeaker.speak.calls.map(call => call.args.text) == ["the"]
}

test "in a rehearsal, a finger may land on a key before the letter's finger has lifted" {
  set_time_limit(120s)
  tab = open_by_touch("Rehearse")
  tab.resize(390, 750)
  tab.finger_down("Letter F", 10.0, 10.0)
  tab.finger_down("Fox, key 2", 20.0, 20.0, finger: 2)
  for finger in each([1, 2], [2, 1]) { tab.finger_up(finger) }
  expect trays(tab) == "EKMT FGIRVZ HJPSY ANOUWX BCDLQ" and tally(tab)[1] == "1 letter moved, par 2"
  tab.tap("Undo")
  expect trays(tab) == first_opening and tab.is_disabled("Undo")
}

// Where a finger may land, in a performance, an ad lib or a rehearsal.
fn any_target(tab: BrowserTab, edit rng: Rng) -> Text {
  puppet = Puppet.all[rng.below(5)]
  match rng.below(6) {
    0 | 1 if tab.is_visible("Say it") => "Say it"
    0 if tab.is_visible("Move F") => "Move F"
    0 | 1 | 2 => "Letter {Char(u8('A' + rng.below(26)))}"
    3 => css(".puppet.of-{puppet.name}")
    else => "{puppet.title}, key {puppet.number}"
  }
}

fn land_on(tab: BrowserTab, target: Str, finger: Int) {
  box = tab.bounding_box(target)
  tab.finger_down(target, box.width / 2.0, box.height / 2.0, finger)
}

fn all_that_shows(tab: BrowserTab) -> List<Text> {
  tab.texts(css(".leaf, .ledge, .tiles, .tapped, .slipped, .held, .carried, .nodding"))
}

test "overlapping touches do what they'd do one after another, in any mode and on any control" {
  set_time_limit(240s)
  mode = each("Rehearse", "Perform", "Ad lib")
  var rng = random.new(each(0..2))
  (tab, patient) = (open_by_touch(mode), open_by_touch(mode, browser: "one finger"))
  for _ in 0..4 {
    var down = List<Int>()
    for finger in 1..=5 {
      target = any_target(tab, edit rng)
      land_on(tab, target, finger)
      down.push(finger)

      // An earlier touch may have taken this control away. A small letter does what its large one
      // does.
      in_turn = target.replace("Move", "Letter")
      if patient.is_visible(in_turn) { patient.tap(in_turn) }
      while not down.is_empty() and (finger == 5 or rng.chance(0.4)) {
        tab.finger_up(down.remove(rng.below(down.size)))
      }
    }

    expect all_that_shows(tab) == all_that_shows(patient)
  }
}

test "a touch that overlaps a drag takes its turn, and leaves the drag alone" {
  set_time_limit(120s)
  tab = open_by_touch("Rehearse")
  tab.tap("Letter F")
  land_on(tab, "Fox, key 2", 1)
  land_on(tab, "Letter H", 2)
  tab.finger_move(css(".tray.of-owl"), 20.0, 20.0, finger: 2)
  land_on(tab, "Letter Q", 3)
  for finger in each([1, 2, 3], [3, 2, 1], [1, 3, 2]) { tab.finger_up(finger) }
  expect trays(tab) == "EKMT FGIRVZ JPSY AHNOUWX BCDLQ"
  expect tab.texts(css(`.tile[aria-pressed="true"], .carried`)) == ["Q"]
}

test "a finger on a letter may wobble and still tap, but one that slides away doesn't" {
  set_time_limit(120s)
  (slide, letters) = each((8.0, "EKMT FGIRVZ HJPSY ANOUWX BCDLQ"), (40.0, first_opening))
  tab = open_by_touch("Rehearse")
  tab.finger_down("Letter F", 10.0, 10.0)
  land_on(tab, "Fox, key 2", 2)
  tab.finger_move("Letter F", 10.0, 10.0 + slide)
  tab.finger_move("Letter F", 10.0, 10.0)
  tab.finger_up()
  tab.finger_up(finger: 2)
  expect trays(tab) == letters
}

test "a pinch in a rehearsal gives the held letter to nobody" {
  set_time_limit(120s)
  tab = open_by_touch("Rehearse")
  tab.tap("Letter F")
  land_on(tab, "Fox, key 2", 1)
  land_on(tab, "King, key 3", 2)
  tab.finger_move("Frog, key 5", 20.0, 20.0, finger: 2)
  tab.finger_up(finger: 2)
  tab.finger_up()
  expect trays(tab) == first_opening and ledge(tab).starts_with("Who gets the F?")
}

test "a key is tapped even if another finger lands beside the playhouse" {
  set_time_limit(120s)
  tab = open_by_touch("Ad lib")
  tab.resize(1800, 800)
  land_on(tab, "Fox, key 2", 1)
  tab.finger_down(css("html"), 5.0, 5.0, finger: 2)
  tab.finger_up()
  tab.finger_up(finger: 2)
  expect tab.texts(css(".ledge .tap")) == ["2"]
}

test "Undo needs a finger by itself" {
  set_time_limit(120s)
  tab = open_by_touch("Ad lib")
  tab.tap("Mouse, key 1")
  land_on(tab, "King, key 3", 1)
  land_on(tab, "Undo", 2)
  for finger in each([1, 2], [2, 1]) { tab.finger_up(finger) }
  expect tab.texts(css(".ledge .tap")) == ["1", "3"]
  tab.tap("Undo")
  expect tab.texts(css(".ledge .tap")) == ["1"]
}
