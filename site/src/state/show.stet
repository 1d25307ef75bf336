// The performance that's under way.
import ../rules/division { Puppet }
import ../rules/performance { Performance, Utterance }
import ../rules/stars { Tally }
import ./playhouse

pub var current = Performance(playhouse.play.script, playhouse.division)

pub live tally = Tally {
  right: @current.score(),
  words: @current.script.cues.size,
  letters_moved: playhouse.play.letters_moved(@current.division),
  par: playhouse.play.par(),
}

pub fn begin() {
  @current = Performance(playhouse.play.script, playhouse.division)
}

pub fn tap(puppet: Puppet) -> Utterance? {
  utterance = try @current.tap(puppet)
  if @current.is_over() { playhouse.save(earned: @tally.stars()) }
  utterance
}

pub fn take_back() {
  if not @current.is_over() { @current.take_back() }
}
