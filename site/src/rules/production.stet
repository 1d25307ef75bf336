// The play that's on, with its letters as they're dealt and whatever is being tapped.
import ./division { Division, Puppet }
import ./improvisation { Improvisation }
import ./performance { Performance, Utterance }
import ./play { Play }
import ./troupe

pub table Mode | label: Str {
  rehearse     | "Rehearse"
  perform      | "Perform"
  ad_lib       | "Ad lib"
}

pub type Production {
  pub readonly play: Play,
  pub readonly division: Division,
  pub readonly mode: Mode,
  pub readonly performance: Performance,
  pub readonly ad_lib: Improvisation,
}
  // The troupe speaks by the division that the trays and the rivals are drawn from.
  claim @performance.division == @division and @ad_lib.division == @division
  claim @performance.script == @play.script
  // Leaving a performance or an ad lib discards it.
  claim @mode == :perform or (@performance.spoken.is_empty() and @performance.run.is_empty())
  claim @mode == :ad_lib or (@ad_lib.spoken.is_empty() and @ad_lib.run.is_empty())

pub proof fn each_word_spoken_heads_its_rivals(production: Production) {
  claim every said in production.performance.spoken + production.ad_lib.spoken {
    said.word == troupe.rivals(production.division, said.taps).first()
  }
}

pub fn Production.new(play: Play, division: Division) -> Production {
  claim result.play == play and result.division == division and result.mode == :rehearse

  Production {
    play,
    division,
    mode: :rehearse,
    performance: Performance(play.script, division),
    ad_lib: Improvisation(division),
  }
}

// Starts a mode afresh, even if it's the one that's on.
pub fn Production.begin(edit self, mode: Mode) {
  claim @play == old @play and @division == old @division and @mode == mode
  claim @performance.spoken.is_empty() and @performance.run.is_empty()
  claim @ad_lib.spoken.is_empty() and @ad_lib.run.is_empty()

  @mode = mode
  @performance = Performance(@play.script, @division)
  @ad_lib = Improvisation(@division)
}

// Letters move only in a rehearsal.
pub fn Production.deal(edit self, division: Division) {
  require @mode == :rehearse
  claim @play == old @play and @division == division and @mode == :rehearse

  @division = division
  @performance = Performance(@play.script, division)
  @ad_lib = Improvisation(division)
}

// Returns what was said, if this tap ended a run.
pub fn Production.tap(edit self, puppet: Puppet) -> Utterance? {
  claim is_same_setting(self, old self)
  claim if result is some(said) { said.word == troupe.say(@division, said.taps) }

  match @mode {
    :rehearse => none
    :perform => @performance.tap(puppet)
    :ad_lib => @ad_lib.tap(puppet)
  }
}

pub fn Production.end_word(edit self) -> Utterance? {
  claim is_same_setting(self, old self)
  claim if result is some(said) { said.word == troupe.say(@division, said.taps) }

  @ad_lib.end_word()
}

pub fn Production.take_back(edit self) {
  claim is_same_setting(self, old self)

  // A play that has been reviewed can't be reopened.
  claim if (old @performance).is_over() { identical(self, old self) }

  match @mode {
    :rehearse => {}
    :perform => if not @performance.is_over() { @performance.take_back() }
    :ad_lib => @ad_lib.take_back()
  }
}

pub spec fn is_same_setting(one: Production, other: Production) -> Bool {
  one.play == other.play and one.division == other.division and one.mode == other.mode
}
