import random
import test_tabs { BrowserTab, css, open_blank_tab }
import ../driver { Silence, first_opening, tally, trays }
import ../loudspeaker { Loudspeaker }

with test_tabs, Loudspeaker = Silence {}

fn touch_screen(mode: Str) -> BrowserTab {
  tab = open_blank_tab()
  tab.add_touch_screen()
  tab.visit("/")
  tab.click(mode)
  tab
}

test "a finger may land on the next key before the last one has lifted" {
  set_time_limit(120s)
  tab = touch_screen("Perform")
  tab.finger_down("Mouse, key 1", 20.0, 20.0)
  tab.finger_down("King, key 3", 20.0, 20.0, finger: 2)
  tab.finger_up()
  tab.finger_up(finger: 2)
  expect tab.texts(css(".tapped:not(.slipped)")) == ["T1", "H3"]
}

test "a pinch that begins on two puppets taps neither" {
  set_time_limit(120s)
  tab = touch_screen("Ad lib")
  tab.finger_down("Fox, key 2", 20.0, 20.0)
  tab.finger_down("King, key 3", 20.0, 20.0, finger: 2)
  tab.finger_move("Frog, key 5", 20.0, 20.0, finger: 2)
  tab.finger_up(finger: 2)
  tab.finger_up()
  tab.tap("Owl, key 4")
  expect tab.texts(css(".ledge .tap")) == ["4"]
}

// Touches a puppet's key, one of its letters or its figure on the stage.
fn touch(tab: BrowserTab, key: Int, place: Int, finger: Int) {
  tray = ".tray:nth-child({key})"
  (x, y) = [(222.0, 323.0), (305.0, 277.0), (400.0, 262.0), (495.0, 277.0), (595.0, 348.0)][key - 1]
  match place {
    0 => tab.finger_down(css("{tray} .key"), 20.0, 20.0, finger)
    1 => tab.finger_down(css("{tray} .tile:first-child"), 20.0, 20.0, finger)
    else => tab.finger_down(css(".stage"), x, y, finger)
  }
}

test "each finger on a puppet taps it once, in the order that they landed, however they overlap" {
  set_time_limit(180s)
  var rng = random.new(each(0..4))
  tab = touch_screen("Ad lib")
  for _ in 0..3 {
    var down = List<Int>(), landed = List<Text>()
    for finger in 1..=6 {
      if rng.chance(0.2) {
        tab.finger_down(css("h1"), 20.0 * F64(finger), 10.0, finger)
      } else {
        key = rng.between(1, 5)
        touch(tab, key, rng.below(3), finger)
        landed.push("{key}")
      }

      down.push(finger)
      while not down.is_empty() and (finger == 6 or rng.chance(0.6)) {
        tab.finger_up(down.remove(rng.below(down.size)))
      }
    }

    expect tab.texts(css(".ledge .tap")) == landed
    tab.press("space")
  }
}

test "a finger may land on Say it before the last key's finger has lifted" {
  set_time_limit(120s)
  tab = touch_screen("Ad lib")
  tab.resize(390, 750)
  tab.tap("Mouse, key 1")
  tab.tap("King, key 3")
  tab.finger_down("Mouse, key 1", 20.0, 20.0)
  tab.finger_down("Say it", 20.0, 20.0, finger: 2)
  tab.finger_up()
  tab.finger_up(finger: 2)
  tab.tap("Fox, key 2")
  expect tab.texts(css(".transcript, .ledge .tap")) == ["THE", "2"]
  expect Loudspeaker.speak.calls.map(call => call.args.text) == ["the"]
}

test "in a rehearsal, a finger may land on a key before the letter's finger has lifted" {
  set_time_limit(120s)
  tab = touch_screen("Rehearse")
  tab.resize(390, 750)
  tab.finger_down("Letter F", 10.0, 10.0)
  tab.finger_down("Fox, key 2", 20.0, 20.0, finger: 2)
  for finger in each([1, 2], [2, 1]) { tab.finger_up(finger) }
  expect trays(tab) == "EKMT FGIRVZ HJPSY ANOUWX BCDLQ" and tally(tab)[1] == "1 letter moved, par 2"
  tab.tap("Undo")
  expect trays(tab) == first_opening and tab.is_disabled("Undo")
}
