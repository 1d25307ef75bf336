// Moving letters between the puppets.
import extra/undo { History }
import ../rules/alphabet { Letter }
import ../rules/division { Division, Move, Puppet }
import ../rules/prompter { Effect }
import ./playhouse

// The latest thing that the player should be told.
pub type News = quiet | moved(Move, Effect) | hinted(Move) | empty_handed

pub var held: Letter? = none
pub var news = News.quiet
var history = History<Division>.new()

pub live can_undo = @history.can_undo()

pub fn pick_up(letter: Letter) {
  @held = letter
  @news = :quiet
}

pub fn put_back() {
  @held = none
  @news = :quiet
}

pub fn toggle(letter: Letter) {
  if @held == some(letter) { put_back() } else { pick_up(letter) }
}

pub fn give_to(puppet: Puppet) {
  letter = @held else {
    @news = :empty_handed
    return
  }

  put_back()
  if playhouse.division.owner(letter) == puppet { return }

  move = Move { letter, to: puppet }
  after = playhouse.division.after(move)
  @news = :moved(move, prompter.compare(playhouse.play.script, playhouse.division, after))
  change_to(after)
}

fn change_to(division: Division) {
  @history.record(playhouse.division)
  playhouse.deal(division)
}

pub fn undo_change() {
  put_back()
  var division = copy playhouse.division
  if @history.undo(edit division) { playhouse.deal(division) }
}

pub fn start_over() {
  put_back()
  change_to(playhouse.play.opening)
}

// The prompter only picks the letter up, and leaves the move to the player.
pub fn ask_for_hint() {
  move = prompter.hint(playhouse.play.script, playhouse.division) else return
  @held = move.letter
  @news = :hinted(move)
}
