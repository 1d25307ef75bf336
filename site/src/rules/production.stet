// The play that's on, with its letters as they're dealt and whatever is being tapped.
import ./division { Division, Puppet }
import ./improvisation { Improvisation }
import ./performance { Performance, Utterance, without_last }
import ./play { Play }

pub table Mode | label: Str {
  rehearse     | "Rehearse"
  perform      | "Perform"
  ad_lib       | "Ad lib"
}

pub type Production {
  pub readonly play: Play,
  pub readonly division: Division,
  pub readonly mode: Mode,
  pub readonly performance: Performance,
  pub readonly ad_lib: Improvisation,
}
  // The troupe speaks by the division that the trays and the rivals are drawn from.
  claim @performance.division == @division and @ad_lib.division == @division
  claim @performance.script == @play.script
  // An ad lib has the guests of the play that's on, and no others.
  claim @ad_lib.troupe == @play.script.troupe
  // Leaving a performance or an ad lib discards it.
  claim @mode == :perform or (@performance.spoken.is_empty() and @performance.run.is_empty())
  claim @mode == :ad_lib or (@ad_lib.spoken.is_empty() and @ad_lib.run.is_empty())

pub proof fn each_word_spoken_heads_its_rivals(production: Production) {
  claim every said in production.performance.spoken + production.ad_lib.spoken {
    said.word == production.play.script.troupe.rivals(production.division, said.taps).first()
  }
}

pub fn Production.new(play: Play, division: Division) -> Production {
  claim result.play == play and result.division == division and result.mode == :rehearse

  Production {
    play,
    division,
    mode: :rehearse,
    performance: Performance(play.script, division),
    ad_lib: Improvisation(play.script.troupe, division),
  }
}

// Starts a mode afresh, even if it's the one that's on.
pub fn Production.begin(edit self, mode: Mode) {
  claim @play == old @play and @division == old @division and @mode == mode
  claim @performance.spoken.is_empty() and @performance.run.is_empty()
  claim @ad_lib.spoken.is_empty() and @ad_lib.run.is_empty()

  @mode = mode
  @performance = Performance(@play.script, @division)
  @ad_lib = Improvisation(@play.script.troupe, @division)
}

// Letters move only in a rehearsal.
pub fn Production.deal(edit self, division: Division) {
  require @mode == :rehearse
  claim @play == old @play and @division == division and @mode == :rehearse

  @division = division
  @performance = Performance(@play.script, division)
  @ad_lib = Improvisation(@play.script.troupe, division)
}

// What has been tapped in the mode that's on. The other mode has nothing.
pub spec fn Production.spoken(self) -> [Utterance] { @performance.spoken + @ad_lib.spoken }
pub spec fn Production.run(self) -> [Puppet] { @performance.run + @ad_lib.run }

// Returns what was said, if this tap ended a run.
pub fn Production.tap(edit self, puppet: Puppet) -> Utterance? {
  claim is_same_setting(self, old self)
  claim if result is some(said) { said.word == @play.script.troupe.say(@division, said.taps) }
  claim if @mode == :ad_lib {
    (result is not none) == ((old self).run().size >= @play.script.troupe.longest_word())
  }

  claim if @mode == :rehearse or (old @performance).is_over() {
    result is none and identical(self, old self)
  } else if result is some(said) {
    said.taps == (old self).run() + [puppet]
      and @spoken() == (old self).spoken() + [said]
      and @run().is_empty()
  } else {
    @spoken() == (old self).spoken() and @run() == (old self).run() + [puppet]
  }

  match @mode {
    :rehearse => none
    :perform => @performance.tap(puppet)
    :ad_lib => @ad_lib.tap(puppet)
  }
}

pub fn Production.end_word(edit self) -> Utterance? {
  claim is_same_setting(self, old self)
  claim if result is some(said) { said.word == @play.script.troupe.say(@division, said.taps) }
  claim @performance == old @performance
  claim match result {
    some(said) => said.taps == (old self).run()
      and @spoken() == (old self).spoken() + [said]
      and @run().is_empty()
    none => @ad_lib == old @ad_lib
  }

  claim (result is none) == (old @ad_lib).run.is_empty()

  @ad_lib.end_word()
}

pub fn Production.take_back(edit self) {
  claim is_same_setting(self, old self)

  // A play that has been reviewed can't be reopened.
  claim if (old @performance).is_over() { identical(self, old self) }
  claim if not (old @performance).is_over() {
    @run() == without_last((old self).run())
      and @spoken()
        == if (old self).run().is_empty() {
          without_last((old self).spoken())
        } else {
          (old self).spoken()
        }
  }

  match @mode {
    :rehearse => {}
    :perform => if not @performance.is_over() { @performance.take_back() }
    :ad_lib => @ad_lib.take_back()
  }
}

pub spec fn is_same_setting(one: Production, other: Production) -> Bool {
  one.play == other.play and one.division == other.division and one.mode == other.mode
}
