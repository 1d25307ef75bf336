// Which play is on, how its letters are dealt, and what's being tapped.
import storage
import ../rules/division { Division, Puppet }
import ../rules/performance { Utterance }
import ../rules/play { Play }
import ../rules/production { Mode, Production }
import ../rules/progress { Entry, PlayId, Progress }
import ../rules/repertoire { PlayNumber, play_numbered }
import ../rules/staging { stage }
import ../rules/stars { Stars }
import ./shelf

pub data Booking { id: PlayId, play: Play }

live saved = storage.slot("progress", Progress {})
pub live career = @saved.value
pub live is_save_unreadable = @saved.is_unreadable

// These are the tab's own, so that another tab can't change the play in the middle of a show.
var booking: Booking = book(@career.last_on()) else book_numbered(1)
pub var production = production_as_left()

pub live id = @booking.id
pub live play = @production.play
pub live troupe = @play.script.troupe
pub live division = @production.division
pub live score = @play.script.score(@division)
pub live is_word_perfect = @score == @play.script.cues.size
pub live letters_moved = @play.letters_moved(@division)
pub live is_solved = @play.is_solved_by(@division)

// Whether another tab has moved this play's letters.
pub live is_behind = @career.entry(@id) is some(entry) and entry.division != @division

pub live is_deleted = @id is :own(fingerprint) and shelf.is_deleted(fingerprint)

pub fn book_numbered(number: PlayNumber) -> Booking {
  Booking { id: :numbered(number), play: play_numbered(number) }
}

// Only the script of a player's own play is saved, so it's staged again. That gives none if the
// script has gone, or is now refused.
pub fn book(id: PlayId) -> Booking? {
  match id {
    :numbered(number) => book_numbered(number)
    :own(fingerprint) => {
      :staged(staged) = stage((try shelf.find(fingerprint)).draft.read()) else return none
      Booking { id, play: staged }
    }
  }
}

fn production_as_left() -> Production {
  Production(@booking.play, @career.entry(@booking.id)?.division else @booking.play.opening)
}

pub fn open(chosen: Booking) {
  @booking = chosen
  catch_up()
  save(@division)
}

pub fn forget(fingerprint: Str) { @saved.change(it => it.forget(fingerprint)) }

pub fn catch_up() { @production = production_as_left() }

pub fn deal(dealt: Division) {
  before = copy @division
  @production.deal(dealt)
  save(before)
}

pub fn begin(mode: Mode) { @production.begin(mode) }

pub fn tap(puppet: Puppet) -> Utterance? {
  utterance = try @production.tap(puppet)
  if @production.performance.is_over() {
    save(@division, earned: @play.tally(@production.performance).stars())
  }

  utterance
}

pub fn end_word() -> Utterance? { @production.end_word() }

pub fn take_back() { @production.take_back() }

fn save(before: Division, earned: Stars = 0) {
  if @id is :own(fingerprint) { shelf.check_on(fingerprint) }
  if @is_deleted { return }

  (playing, entry) = (@id, Entry { title: @play.title, division: @division, best: earned })
  @saved.change(it => it.record(playing, entry, before))
}
