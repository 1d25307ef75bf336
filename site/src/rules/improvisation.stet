// Tapping with no script, where the player says when each word ends.
import ./alphabet { letters_in }
import ./division { Division, Puppet }
import ./performance { Utterance, without_last }
import ./troupe { Troupe }

pub type Improvisation {
  pub readonly troupe: Troupe,
  pub readonly division: Division,
  pub readonly spoken: List<Utterance> = [],
  pub readonly run: List<Puppet> = [],
}
  claim every utterance in @spoken { utterance.word == @troupe.say(@division, utterance.taps) }

pub fn Improvisation.new(troupe: Troupe, division: Division) -> Improvisation {
  claim result.troupe == troupe and result.division == division
  claim result.spoken.is_empty() and result.run.is_empty()

  Improvisation { troupe, division }
}

// What the troupe makes of the taps so far, or between words, what it said last.
pub fn Improvisation.latest(self) -> Utterance? {
  claim if result is some(heard) { heard.word == @troupe.say(@division, heard.taps) }
  claim if @run.is_empty() { result == @spoken.last() } else { result?.taps == some(@run) }

  if @run.is_empty() { @spoken.last() } else { @read_run() }
}

fn Improvisation.read_run(self) -> Utterance {
  Utterance { taps: @run, word: @troupe.say(@division, @run) }
}

// A run ends by itself once it's too long to be any word.
pub fn Improvisation.tap(edit self, puppet: Puppet) -> Utterance? {
  claim @troupe == old @troupe and @division == old @division
  claim (result is not none) == ((old @run).size >= @troupe.longest_word())
  claim match result {
    some(utterance) => utterance.taps == old @run + [puppet]
      and @spoken == old @spoken + [utterance]
      and @run.is_empty()
    none => @spoken == old @spoken and @run == old @run + [puppet]
  }

  // The player is never cut off in the middle of a word.
  claim if result is some(utterance) {
    every word in @troupe.words() { letters_in(word).size < utterance.taps.size }
  }

  @run.push(puppet)
  if @run.size > @troupe.longest_word() { @end_word() } else { none }
}

pub fn Improvisation.end_word(edit self) -> Utterance? {
  claim @troupe == old @troupe and @division == old @division and @run.is_empty()
  claim (result is none) == (old @run).is_empty()
  claim match result {
    some(utterance) => utterance.taps == old @run and @spoken == old @spoken + [utterance]
    none => @spoken == old @spoken
  }

  if @run.is_empty() { return none }

  utterance = @read_run()
  @spoken.push(utterance)
  @run.clear()
  utterance
}

// Takes back the last tap, or between words, the whole of the last word.
pub fn Improvisation.take_back(edit self) {
  claim @troupe == old @troupe and @division == old @division
  claim @run == without_last(old @run)
  claim @spoken == if (old @run).is_empty() { without_last(old @spoken) } else { old @spoken }

  if @run.pop() is none { _ = @spoken.pop() }
}
