// A script being typed, one tap at a time.
import ./alphabet { Word, letters_in }
import ./cue { Cue }
import ./division { Division, Puppet }
import ./script { Script }

// A finished run of taps, and what the troupe made of it. A mumble has no word.
pub data Utterance { taps: List<Puppet>, word: Word? }

pub type Performance {
  pub readonly script: Script,
  pub readonly division: Division,
  pub readonly spoken: List<Utterance> = [],
  pub readonly run: List<Puppet> = [],
}
  claim every utterance in @spoken {
    utterance.word == @script.troupe.say(@division, utterance.taps)
  }
  claim @spoken.size <= @script.cues.size
  // Each word took one tap for each of its letters, and the open run is still short of that.
  claim every at in 0..@spoken.size { @spoken[at].taps.size == @script.cues[at].letter_count() }
  claim if @spoken.size < @script.cues.size {
    @run.size < @script.cues[@spoken.size].letter_count()
  } else {
    @run.is_empty()
  }

pub fn Performance.new(script: Script, division: Division) -> Performance {
  claim result.script == script and result.division == division
  claim result.spoken.is_empty() and result.run.is_empty()

  Performance { script, division }
}

// The word that's being tapped, or none once the play is over.
pub fn Performance.cue(self) -> Cue? { @script.cues.get(@spoken.size) }

pub fn Performance.is_over(self) -> Bool {
  claim result == (@cue() is none)

  @spoken.size == @script.cues.size
}

// Five keys leave none for a space, so a run ends when it's as long as the script's word.
// Returns what was said, if this tap ended the run.
pub fn Performance.tap(edit self, puppet: Puppet) -> Utterance? {
  claim @script == old @script and @division == old @division
  claim (result is not none)
    == ((old self).cue() is some(due) and (old @run).size + 1 == due.letter_count())
  claim match result {
    some(utterance) => utterance.taps == old @run + [puppet]
      and @spoken == old @spoken + [utterance]
      and @run.is_empty()
    none if (old self).is_over() => identical(self, old self)
    none => @spoken == old @spoken and @run == old @run + [puppet]
  }

  cue = try @cue()
  @run.push(puppet)
  if @run.size < cue.letter_count() { return none }

  utterance = Utterance { taps: @run, word: @script.troupe.say(@division, @run) }
  @spoken.push(utterance)
  @run.clear()
  utterance
}

// Takes back the last tap, or between words, the whole of the last word.
pub fn Performance.take_back(edit self) {
  claim @script == old @script and @division == old @division
  claim @run == without_last(old @run)
  claim @spoken == if (old @run).is_empty() { without_last(old @spoken) } else { old @spoken }

  if @run.pop() is none { _ = @spoken.pop() }
}

pub spec fn without_last<T>(items: [T]) -> [T] { items[..max(items.size - 1, 0)] }

// The puppet that holds the next letter of the script.
pub fn Performance.next_tap(self) -> Puppet? {
  claim never panics
  claim (result is none) == @is_over()
  claim if @cue() is some(due) {
    result == some(@division.owner(letters_in(due.word)[@run.size]))
  }

  cue = try @cue()
  @division.fingering(cue.word)[@run.size]
}

pub type Outcome = right | mixed_up | slipped

// How each word has gone so far. A mix-up is the division's fault, and a slip is the hand's.
pub fn Performance.outcomes(self) -> List<Outcome> {
  claim result.size == @spoken.size
  claim every at in 0..result.size {
    (result[at] == :right) == (@spoken[at].word == some(@script.cues[at].word))
  }

  claim every at in 0..result.size {
    if result[at] != :right {
      (result[at] == :mixed_up) == (@spoken[at].taps == @division.fingering(@script.cues[at].word))
    }
  }

  // The rehearsal never misleads: a word that it marked wrong can't come out right, and one that it
  // passed can't be mixed up.
  claim every at in 0..result.size {
    if result[at] != :slipped {
      (result[at] == :right) == @script.troupe.can_say(@division, @script.cues[at].word)
    }
  }

  // With the known division, nothing but the player's own fingers can spoil the play.
  claim if @division == @script.known { not result.has(:mixed_up) }

  List.filled_by(@spoken.size, at => judge(@spoken[at], @script.cues[at].word, @division))
}

fn judge(utterance: Utterance, wanted: Word, division: Division) -> Outcome {
  if utterance.word == some(wanted) { return :right }
  if utterance.taps == division.fingering(wanted) { :mixed_up } else { :slipped }
}

pub fn Performance.score(self) -> Int {
  claim result
    == range_list(0, @spoken.size).count(at => @spoken[at].word == some(@script.cues[at].word))

  @outcomes().count(outcome => outcome == :right)
}

// A whole performance without a slip, as "Tap it for me" gives one. The page makes these same calls
// with a pause between them, and this states what they add up to.
pub fn tap_through(script: Script, division: Division) -> Performance {
  claim terminates
  claim never panics
  claim result.script == script and result.division == division and result.is_over()
  claim every at, cue in script.cues {
    result.spoken[at].word == script.troupe.say_word(division, cue.word)
  }

  claim result.score() == script.score(division)
  claim if division == script.known {
    every at, cue in script.cues { result.spoken[at].word == some(cue.word) }
  }

  var performance = Performance(script, division)
  while performance.next_tap() is some(puppet) {
    invariant every at, said in performance.spoken {
      said.taps == division.fingering(script.cues[at].word)
    }

    invariant if performance.cue() is some(due) {
      performance.run.is_prefix_of(division.fingering(due.word))
    }

    decreases (
      script.cues.size - performance.spoken.size,
      (performance.cue()?.letter_count() else 0) - performance.run.size,
    )

    _ = performance.tap(puppet)
  }

  prove every at, cue in script.cues {
    (performance.spoken[at].word == some(cue.word)) == script.troupe.can_say(division, cue.word)
  }

  proof scores_agree(performance, script.cues.size)
  prove script.score(division)
    == script.cues.count(cue => script.troupe.can_say(division, cue.word))
  performance
}

proof fn scores_agree(performance: Performance, words: Int) {
  spec spoken = performance.spoken
  spec cues = performance.script.cues

  require 0 <= words <= spoken.size
  require every at in 0..words {
    (spoken[at].word == some(cues[at].word))
      == performance.script.troupe.can_say(performance.division, cues[at].word)
  }

  claim range_list(0, words).count(at => spoken[at].word == some(cues[at].word))
    == cues[..words].count(cue => performance.script.troupe.can_say(performance.division, cue.word))

  if words > 0 { scores_agree(performance, words - 1) }
}
