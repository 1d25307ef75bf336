// A script being typed, one tap at a time.
import ./alphabet { Word }
import ./division { Division, Puppet }
import ./script { Cue, Script }
import ./troupe

// A finished run of taps, and what the troupe made of it. A mumble has no word.
pub data Utterance { taps: List<Puppet>, word: Word? }

pub type Performance {
  pub readonly script: Script,
  pub readonly division: Division,
  pub readonly spoken: List<Utterance> = [],
  pub readonly run: List<Puppet> = [],
}
  claim every utterance in @spoken { utterance.word == troupe.say(@division, utterance.taps) }
  claim @spoken.size <= @script.cues.size

pub fn Performance.new(script: Script, division: Division) -> Performance {
  Performance { script, division }
}

// The word that's being tapped, or none once the play is over.
pub fn Performance.cue(self) -> Cue? { @script.cues.get(@spoken.size) }

pub fn Performance.is_over(self) -> Bool { @spoken.size == @script.cues.size }

// Five keys leave none for a space, so a run ends when it's as long as the script's word.
// Returns what was said, if this tap ended the run.
pub fn Performance.tap(edit self, puppet: Puppet) -> Utterance? {
  claim (result is not none)
    == ((old self).cue() is some(due) and (old @run).size + 1 >= due.word.size)
  claim match result {
    some(utterance) => utterance.taps == old @run + [puppet]
      and @spoken == old @spoken + [utterance]
      and @run.is_empty()
    none => @spoken == old @spoken
  }

  cue = try @cue()
  @run.push(puppet)
  if @run.size < cue.word.size { return none }

  utterance = Utterance { taps: @run, word: troupe.say(@division, @run) }
  @spoken.push(utterance)
  @run.clear()
  utterance
}

// Takes back the last tap, or between words, the whole of the last word.
pub fn Performance.take_back(edit self) {
  if @run.pop() is none { _ = @spoken.pop() }
}

// The puppet that holds the next letter of the script.
pub fn Performance.next_tap(self) -> Puppet? {
  cue = try @cue()
  @division.fingering(cue.word)[@run.size]
}

pub type Outcome = right | mixed_up | slipped

// How each word has gone so far. A mix-up is the division's fault, and a slip is the hand's.
pub fn Performance.outcomes(self) -> List<Outcome> {
  claim result.size == @spoken.size
  claim every at in 0..result.size {
    (result[at] == :right) == (@spoken[at].word == some(@script.cues[at].word))
  }

  claim every at in 0..result.size {
    if result[at] == :slipped {
      @spoken[at].taps != @division.fingering(@script.cues[at].word)
    }
  }

  // With the known division, nothing but the player's own fingers can spoil the play.
  claim if @division == @script.known { not result.has(:mixed_up) }

  List.filled_by(@spoken.size, at => judge(@spoken[at], @script.cues[at].word, @division))
}

fn judge(utterance: Utterance, wanted: Word, division: Division) -> Outcome {
  if utterance.word == some(wanted) { return :right }
  if utterance.taps == division.fingering(wanted) { :mixed_up } else { :slipped }
}

pub fn Performance.score(self) -> Int { @outcomes().count(outcome => outcome == :right) }
