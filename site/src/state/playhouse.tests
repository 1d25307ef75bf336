import random { Rng }
import test_tabs { BrowserTab, css, open_tab, wait }
import ../driver {
  Silence, choose_play, first_opening, give, mend_first_play, trays, watch_performance,
}
import ../loudspeaker { Loudspeaker }

with test_tabs, Loudspeaker = Silence {}

test "a performance in an older tab doesn't erase the letters that another tab dealt" {
  (older, newer) = (open_tab("/"), open_tab("/"))
  mend_first_play(newer)
  watch_performance(older)
  newer.reload()
  expect trays(newer) == "EKMT FGIRVZ JPSY AHNOUWX BCDLQ"
}

test "a move in an older tab moves only that letter" {
  (older, newer) = (open_tab("/"), open_tab("/"))
  mend_first_play(newer)
  give(older, "Q", 1)
  newer.reload()
  expect trays(newer) == "EKMQT FGIRVZ JPSY AHNOUWX BCDL"
}

test "a show outlasts another tab's move, and its stars are saved without its letters" {
  (showing, other) = (open_tab("/"), open_tab("/"))
  mend_first_play(showing)
  showing.click("Curtain up")
  other.click("Start over")
  showing.click("Tap it for me")
  wait(1m)
  showing.click("Back to rehearsal")
  expect trays(showing) == first_opening and showing.is_disabled("Undo")
  other.click("Playbill")
  expect other.texts(css(".listing .stars"))[0] == "★★★"
}

test "a tab that slept through another's moves keeps them when it makes its own" {
  elsewhere = open_tab("/", browser: "phone")
  mend_first_play(elsewhere)
  tab = open_tab("/")
  tab.hide()
  tab.store(:local, "progress", elsewhere.stored(:local, "progress"), is_heard: false)
  tab.show()
  give(tab, "Q", 1)
  if each(false, true) { tab.reload() }
  expect trays(tab) == "EKMQT FGIRVZ JPSY AHNOUWX BCDL"
}

test "a move that can't be saved isn't replaced by the last one that was" {
  tab = open_tab("/")
  give(tab, "F", 2)
  tab.set_storage_full(true)
  give(tab, "G", 1)
  wait(1s)
  expect trays(tab) == "EGKMT FIRVZ HJPSY ANOUWX BCDLQ" and tab.is_enabled("Undo")
  tab.reload()
  expect trays(tab) == "EKMT FGIRVZ HJPSY ANOUWX BCDLQ"
}

type Step = move(letter: Text, key: Int) | undo | perform | rehearse | choose(play: Int) | reload

// What one tab should be showing. Its letters are written as `trays` reads them.
data Seat {
  tab: BrowserTab,
  play: Int = 1,
  letters: Text = first_opening,
  history: List<Text> = [],
  is_rehearsing: Bool = true,
}

// What the tabs share: each play's letters, and the play that a reload opens.
data Kept { letters: List<Text> = [first_opening, "BGJLOP CQVWY AIKSX DEMNR FHTUZ"], play: Int = 1 }

fn Seat.deal(edit self, edit kept: Kept, letters: Str) {
  @letters = letters
  kept.letters[@play - 1] = letters
  kept.play = @play
}

fn Seat.take_step(edit self, edit kept: Kept, step: Step) {
  match step {
    :move(letter, key) => if @is_rehearsing {
      give(@tab, letter, key)
      var groups = @letters.replace(letter, "").split(' ').list().map(group => "{group}")
      groups[key - 1] = (groups[key - 1] + letter).bytes.sorted().utf8_lossy()
      if groups.join(" ") == @letters { return }

      @history.push(@letters)
      @deal(edit kept, groups.join(" "))
    }
    :undo => if @is_rehearsing {
      @tab.press("backspace")
      if @history.pop() is some(letters) { @deal(edit kept, letters) }
    }
    :perform => {
      @tab.click(if @is_rehearsing { "Curtain up" } else { "Encore" })
      @tab.click("Tap it for me")
      wait(1m)
      @is_rehearsing = false
      kept.play = @play
    }
    :rehearse => {
      @tab.click("Rehearse")
      @is_rehearsing = true
    }
    :choose(play) => if play != @play {
      choose_play(@tab, play)
      self = Seat { tab: @tab, play }
      kept.play = play
    }
    :reload => {
      @tab.reload()
      self = Seat { tab: @tab, play: kept.play }
    }
  }
}

fn any_step(edit rng: Rng) -> Step {
  match rng.below(12) {
    0..=3 => :move("{Char(u8('A' + rng.below(26)))}", rng.between(1, 5))
    4 | 5 => :undo
    6 | 7 => :perform
    8 | 9 => :rehearse
    10 => :choose(rng.between(1, 2))
    else => :reload
  }
}

test "in any tabs, a play's letters change only by a move, or by the Undo of one" {
  set_time_limit(180s)
  var rng = random.new(each(0..8)), kept = Kept {}
  var seats = [Seat { tab: open_tab("/") }, Seat { tab: open_tab("/") }]
  for _ in 0..30 {
    seats[rng.below(seats.size)].take_step(edit kept, any_step(edit rng))
    for edit seat in seats {
      if seat.is_rehearsing and seat.letters != kept.letters[seat.play - 1] {
        seat.letters = kept.letters[seat.play - 1]
        seat.history.clear()
      }

      expect trays(seat.tab) == seat.letters
    }
  }

  tab = open_tab("/")
  for at, letters in kept.letters {
    choose_play(tab, at + 1)
    expect trays(tab) == letters
  }
}
