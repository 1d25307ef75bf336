// The words of a play, and the division that is known to perform them.
import ./alphabet { Word, parse_word }
import ./division { Division }
import ./troupe

// One word of a script. The punctuation around it is printed, but never tapped.
pub data Cue { word: Word, line: Int, before: Text = "", after: Text = "" }

pub type Script { pub readonly cues: List<Cue>, pub readonly known: Division }
  claim @cues.size > 0
  claim every cue in @cues { troupe.can_say(@known, cue.word) }

// This is the only way to make a script, and it refuses one that `known` would get wrong.
pub fn Script.assemble(cues: [Cue], known: Division) -> Script? {
  claim (result is none)
    == (cues.is_empty() or any cue in cues { not troupe.can_say(known, cue.word) })
  claim if result is some(script) { script.cues == cues and script.known == known }

  if cues.is_empty() or cues.any(cue => not troupe.can_say(known, cue.word)) { return none }
  Script { cues, known }
}

pub fn Script.parse(text: Str, known: Division) -> Script? {
  var cues = List<Cue>()
  for line, line_text in text.lines() {
    for piece in line_text.words() { cues.push(try parse_cue(piece, line)) }
  }

  Script.assemble(cues, known)
}

const letters = ascii_set_where(c => c is 'a'..='z' | 'A'..='Z')

fn parse_cue(piece: Str, line: Int) -> Cue? {
  start = try piece.bytes.find_in(letters)
  end = piece.bytes.skip(start, letters)

  // The T of "don't" would be printed, and never tapped.
  if piece[end..].bytes.find_in(letters) is not none { return none }
  Cue { word: try parse_word(piece[start..end]), line, before: piece[..start], after: piece[end..] }
}

pub fn Script.line_count(self) -> Int { @cues[@cues.size - 1].line + 1 }

// How many of the words come out right. A word counts each time that it's used.
pub fn Script.score(self, division: Division) -> Int {
  claim if division == @known { result == @cues.size }
  claim (result == @cues.size) == every cue in @cues { troupe.can_say(division, cue.word) }

  @cues.count(cue => troupe.can_say(division, cue.word))
}
