// Which play is on, how its letters are dealt, and what's being tapped.
import storage
import ../rules/division { Division, Puppet }
import ../rules/performance { Utterance }
import ../rules/production { Mode, Production }
import ../rules/progress { Entry, Progress }
import ../rules/repertoire { PlayNumber, play_numbered }
import ../rules/stars { Stars }

live saved = storage.slot("progress", Progress {})
pub live career = @saved.value

// Whether the page opened on a save that it couldn't read, and the player has yet to dismiss that.
pub var tells_of_lost_save = @saved.is_unreadable

// These are the tab's own, so that another tab can't change the play in the middle of a show.
pub var number: PlayNumber = @career.current
pub var production = production_as_left()

pub live play = @production.play
pub live troupe = @play.script.troupe
pub live division = @production.division
pub live score = @play.script.score(@division)
pub live is_word_perfect = @score == @play.script.cues.size
pub live letters_moved = @play.letters_moved(@division)
pub live is_solved = @play.is_solved_by(@division)

// Whether another tab has moved this play's letters.
pub live is_behind = @career.plays.get(@number) is some(entry) and entry.division != @division

fn production_as_left() -> Production {
  chosen = play_numbered(@number)
  Production(chosen, @career.plays.get(@number)?.division else chosen.opening)
}

pub fn open(chosen: PlayNumber) {
  @number = chosen
  catch_up()
  save(@division)
}

pub fn dismiss_lost_save() { @tells_of_lost_save = false }

pub fn catch_up() { @production = production_as_left() }

pub fn deal(dealt: Division) {
  before = copy @division
  @production.deal(dealt)
  save(before)
}

pub fn begin(mode: Mode) { @production.begin(mode) }

pub fn tap(puppet: Puppet) -> Utterance? {
  utterance = try @production.tap(puppet)
  if @production.performance.is_over() {
    save(@division, earned: @play.tally(@production.performance).stars())
  }

  utterance
}

pub fn end_word() -> Utterance? { @production.end_word() }

pub fn take_back() { @production.take_back() }

fn save(before: Division, earned: Stars = 0) {
  (playing, entry) = (@number, Entry { title: @play.title, division: @division, best: earned })
  @saved.change(it => it.record(:numbered(playing), entry, before))
}
