// What is happening on the stage, and so what a tap on a puppet means.
import ../rules/alphabet { Letter, Word }
import ../rules/division { Puppet }
import ../rules/production { Mode }
import ./ad_lib
import ./playhouse
import ./rehearsal
import ./show
import ./sound

const between_taps = 170ms
const between_words = 700ms

pub data Speech { taps: List<Puppet>, spoken: Word?, wanted: Word? }

pub var is_troupe_playing = false

// How often each puppet has been tapped. A new count makes it nod again.
pub var nods = Map<Puppet, Int>()

pub live mode = playhouse.production.mode
pub live speech = latest_speech()
pub live is_curtain_call = @mode == :perform and show.current.is_over()

// These are tested after each event of every page test.
tested claim if rehearsal.held is not none { @mode == :rehearse }
tested claim if @is_troupe_playing { @mode == :perform }

fn latest_speech() -> Speech? {
  match @mode {
    :rehearse => {
      taps = playhouse.division.fingering(rehearsal.studied_word)
      Speech {
        taps,
        spoken: playhouse.troupe.say(playhouse.division, taps),
        wanted: rehearsal.studied_word,
      }
    }
    :perform => {
      utterance = try show.current.spoken.last()
      cue = show.current.script.cues[show.current.spoken.size - 1]
      Speech { taps: utterance.taps, spoken: utterance.word, wanted: cue.word }
    }
    :ad_lib =>
      ad_lib.latest.map(said => Speech { taps: said.taps, spoken: said.word, wanted: none })
  }
}

pub fn switch_to(next: Mode) {
  if next == @mode { return }
  rehearsal.put_back()
  begin(next)
}

pub fn from_the_top() { begin(:perform) }

// Starts a mode afresh, even if it's the one that's on.
pub fn begin(mode: Mode) {
  @is_troupe_playing = false
  playhouse.begin(mode)
  look_at_stage()
}

// On a phone, the player has scrolled past the stage or the script to reach the book's buttons.
fn look_at_stage() {
  Window.scroll_into_view("stage")
  Window.scroll("book", 0, 0)
}

pub fn tap(puppet: Puppet) {
  // The player can't know which letter the troupe has reached, so this tap only stops it.
  if @is_troupe_playing { @is_troupe_playing = false } else { act_out(puppet) }
}

fn act_out(puppet: Puppet) {
  @nods.get_or_insert(puppet, 0) += 1
  sound.play_note(puppet)
  match @mode {
    :rehearse => rehearsal.give_to(puppet)
    :perform | :ad_lib => if playhouse.tap(puppet) is some(utterance) { sound.speak(utterance) }
  }
}

pub fn end_word() {
  if playhouse.end_word() is some(utterance) { sound.speak(utterance) }
}

// Letters move only in a rehearsal. At other times a tile is just part of its puppet's key.
pub fn press_tile(letter: Letter) {
  if @mode == :rehearse { rehearsal.toggle(letter) } else { tap(playhouse.division.owner(letter)) }
}

pub fn take_back() {
  @is_troupe_playing = false
  match @mode {
    :rehearse => rehearsal.undo_change()
    :perform | :ad_lib => playhouse.take_back()
  }
}

pub fn toggle_troupe() { @is_troupe_playing = not @is_troupe_playing }

task let_the_troupe_play {
  run while @is_troupe_playing

  look_at_stage()
  while show.current.next_tap() is some(puppet) {
    act_out(puppet)
    await sleep(if show.current.run.is_empty() { between_words } else { between_taps })
  }

  @is_troupe_playing = false
}
