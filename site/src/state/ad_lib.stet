// Tapping with no script, where the player says when each word ends.
import ../rules/division { Puppet }
import ../rules/performance { Utterance }
import ../rules/troupe { vocabulary }
import ./playhouse

const longest_word = vocabulary.map(word => word.size).max() else 0

pub var run = List<Puppet>()
pub var spoken = List<Utterance>()

// What the troupe makes of the taps so far, or between words, what it said last.
pub live latest: Utterance? = if @run.is_empty() { @spoken.last() } else { read_run() }

fn read_run() -> Utterance {
  Utterance { taps: @run, word: troupe.say(playhouse.division, @run) }
}

// A run ends by itself once it's too long to be any word.
pub fn tap(puppet: Puppet) -> Utterance? {
  @run.push(puppet)
  if @run.size > longest_word { end_word() } else { none }
}

pub fn end_word() -> Utterance? {
  if @run.is_empty() { return none }

  utterance = read_run()
  @spoken.push(utterance)
  @run.clear()
  utterance
}

pub fn take_back() {
  if @run.pop() is none { _ = @spoken.pop() }
}

pub fn clear() {
  @run.clear()
  @spoken.clear()
}
