// Moving letters between the puppets.
import extra/undo { History }
import ../rules/alphabet { Letter }
import ../rules/division { Division, Move, Puppet }
import ../rules/prompter { Effect }
import ./playhouse

// The latest thing that the player should be told.
pub type News = quiet | moved(Move, Effect) | hinted(Move) | empty_handed

pub var held: Letter? = none
pub var news = News.quiet
var history = History<Division>.new()
var chosen: Int? = none

live first_mix_up = playhouse.play.script.cues.find_where(
  cue => not playhouse.troupe.can_say(playhouse.division, cue.word)
)

// The position in the script of the word whose rivals are on show.
pub live studied = @chosen else @first_mix_up else 0
pub live studied_word = playhouse.play.script.cues[@studied].word
pub live can_undo = @history.can_undo()

pub fn study(at: Int) { @chosen = at }

pub fn pick_up(letter: Letter) {
  // A word that's already right is no help with the next move.
  if playhouse.troupe.can_say(playhouse.division, @studied_word) and @first_mix_up is some(at) {
    study(at)
  }

  @held = letter
  @news = :quiet
}

pub fn put_back() {
  @held = none
  @news = :quiet
}

pub fn toggle(letter: Letter) {
  if @held == some(letter) { put_back() } else { pick_up(letter) }
}

pub fn give_to(puppet: Puppet) {
  letter = @held else {
    @news = :empty_handed
    return
  }

  put_back()
  if playhouse.division.owner(letter) == puppet { return }

  // Stay on this word, so that the player sees what the move makes of it.
  study(@studied)

  move = Move { letter, to: puppet }
  after = playhouse.division.after(move)
  @news = :moved(move, prompter.compare(playhouse.play.script, playhouse.division, after))
  change_to(after)
}

fn change_to(division: Division) {
  @history.record(playhouse.division)
  playhouse.deal(division)
}

pub fn undo_change() {
  put_back()
  var division = copy playhouse.division
  if @history.undo(edit division) { playhouse.deal(division) }
}

pub fn start_over() {
  put_back()
  @chosen = none
  change_to(playhouse.play.opening)
}

// Nothing from one play's rehearsal applies to the next.
pub fn forget() {
  put_back()
  @chosen = none
  @history.clear()
}

// Undo would erase the other tab's moves, so it's forgotten. A show keeps its letters to the end.
task follow_other_tabs {
  run while playhouse.is_behind and playhouse.production.mode == :rehearse

  forget()
  playhouse.catch_up()
}

// The prompter only picks the letter up, and leaves the move to the player.
pub fn ask_for_hint() {
  move = prompter.hint(playhouse.play, playhouse.division) else return
  pick_up(move.letter)
  @news = :hinted(move)
}
