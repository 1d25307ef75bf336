// What is happening on the stage, and so what a tap on a puppet means.
import widgets/dialog
import ../rules/alphabet { Letter, Word }
import ../rules/division { Puppet }
import ../rules/draft { Draft }
import ../rules/production { Mode }
import ../rules/progress { PlayId }
import ../rules/staging { Refusal }
import ./ad_lib
import ./foyer
import ./playhouse { Booking }
import ./rehearsal
import ./shelf
import ./show
import ./sound

const between_taps = 170ms
const between_words = 700ms

pub data Speech { taps: List<Puppet>, spoken: Word?, wanted: Word? }

pub var is_troupe_playing = false

// How often each puppet has been tapped. A new count makes it nod again.
pub var nods = Map<Puppet, Int>()

pub live mode = playhouse.production.mode
pub live speech = latest_speech()
pub live is_curtain_call = @mode == :perform and show.current.is_over()

// These are tested after each event of every page test.
tested claim if rehearsal.held is not none { @mode == :rehearse }
tested claim if @is_troupe_playing { @mode == :perform }

fn latest_speech() -> Speech? {
  match @mode {
    :rehearse => {
      taps = playhouse.division.fingering(rehearsal.studied_word)
      Speech {
        taps,
        spoken: playhouse.troupe.say(playhouse.division, taps),
        wanted: rehearsal.studied_word,
      }
    }
    :perform => {
      utterance = try show.current.spoken.last()
      cue = show.current.script.cues[show.current.spoken.size - 1]
      Speech { taps: utterance.taps, spoken: utterance.word, wanted: cue.word }
    }
    :ad_lib =>
      ad_lib.latest.map(said => Speech { taps: said.taps, spoken: said.word, wanted: none })
  }
}

pub fn put_on(id: PlayId) {
  if id == playhouse.id { return }
  if playhouse.book(id) is some(booking) { open(booking) } else { foyer.tell(:unstageable) }
}

fn open(booking: Booking) {
  begin(:rehearse)
  rehearsal.forget()
  foyer.dismiss()
  playhouse.open(booking)
  if booking.id is :own(fingerprint) and shelf.unsaved.get(fingerprint) is some(play) {
    foyer.tell(:unsaved(play.draft))
  }
}

pub fn put_on_next() {
  match playhouse.id {
    :numbered(number) => put_on(:numbered(number.checked_add(1) else 1))
    :own(_) => foyer.open(:playbill)
  }
}

// Keeps a draft's play and puts it on. If it's refused, nothing changes.
pub fn premiere(draft: Draft) -> Refusal? {
  match staging.stage(draft.read()) {
    :refused(refusal) => refusal
    :staged(play) => {
      fingerprint = draft.fingerprint()
      shelf.keep(draft)
      foyer.close()
      open(Booking { id: :own(fingerprint), play })
      none
    }
  }
}

pub action delete(draft: Draft) {
  skip if running

  is_sure = await dialog.confirm(
    "Delete “{draft.title}”?",
    detail: "Its script, letters and stars will be gone.",
    accept: "Delete it",
    decline: "Keep it",
    is_destructive: true,
  )
  if not is_sure { return }

  playhouse.forget(draft.fingerprint())
  shelf.remove(draft.fingerprint())
}

task leave_a_deleted_play {
  run while playhouse.is_deleted

  // This tab may have saved its letters just as another deleted it.
  if playhouse.id is :own(fingerprint) { playhouse.forget(fingerprint) }
  put_on(:numbered(1))
}

pub fn switch_to(next: Mode) {
  if next == @mode { return }
  rehearsal.put_back()
  begin(next)
}

pub fn from_the_top() { begin(:perform) }

fn begin(mode: Mode) {
  @is_troupe_playing = false
  playhouse.begin(mode)
  look_at_stage()
}

// On a phone, the player has scrolled past the stage or the script to reach the book's buttons.
fn look_at_stage() {
  Window.scroll_into_view("stage")
  Window.scroll("book", 0, 0)
}

pub fn tap(puppet: Puppet) {
  // The player can't know which letter the troupe has reached, so this tap only stops it.
  if @is_troupe_playing { @is_troupe_playing = false } else { act_out(puppet) }
}

fn act_out(puppet: Puppet) {
  @nods.get_or_insert(puppet, 0) += 1
  sound.play_note(puppet)
  match @mode {
    :rehearse => rehearsal.give_to(puppet)
    :perform | :ad_lib => if playhouse.tap(puppet) is some(utterance) { sound.speak(utterance) }
  }
}

pub fn end_word() {
  if playhouse.end_word() is some(utterance) { sound.speak(utterance) }
}

// Letters move only in a rehearsal. At other times a tile is just part of its puppet's key.
pub fn press_tile(letter: Letter) {
  if @mode == :rehearse { rehearsal.toggle(letter) } else { tap(playhouse.division.owner(letter)) }
}

pub fn take_back() {
  @is_troupe_playing = false
  match @mode {
    :rehearse => rehearsal.undo_change()
    :perform | :ad_lib => playhouse.take_back()
  }
}

pub fn toggle_troupe() { @is_troupe_playing = not @is_troupe_playing }

task let_the_troupe_play {
  run while @is_troupe_playing

  look_at_stage()
  while show.current.next_tap() is some(puppet) {
    act_out(puppet)
    await sleep(if show.current.run.is_empty() { between_words } else { between_taps })
  }

  @is_troupe_playing = false
}
