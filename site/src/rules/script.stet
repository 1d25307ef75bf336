// The words of a play, and the division that is known to perform them.
import ./alphabet { Word }
import ./cue { Cue, is_one_word, parse_cue, spelling }
import ./division { Division }
import ./troupe { Troupe }

pub type Script {
  pub readonly cues: List<Cue>,
  pub readonly known: Division,
  pub readonly troupe: Troupe,
}
  claim @cues.size > 0
  claim every cue in @cues { @troupe.can_say(@known, cue.word) }

// This is the only way to make a script, and it refuses one that `known` would get wrong.
pub fn Script.assemble(cues: [Cue], known: Division, troupe: Troupe) -> Script? {
  claim (result is none)
    == (cues.is_empty() or any cue in cues { not troupe.can_say(known, cue.word) })
  claim if result is some(script) {
    script.cues == cues and script.known == known and script.troupe == troupe
  }

  if cues.is_empty() or cues.any(cue => not troupe.can_say(known, cue.word)) { return none }
  Script { cues, known, troupe }
}

pub fn Script.line_count(self) -> Int { @cues[@cues.size - 1].line + 1 }

// How many of the words come out right. A word counts each time that it's used.
pub fn Script.score(self, division: Division) -> Int {
  claim if division == @known { result == @cues.size }
  claim (result == @cues.size) == every cue in @cues { @troupe.can_say(division, cue.word) }

  @cues.count(cue => @troupe.can_say(division, cue.word))
}

pub spec fn is_sayable(piece: [u8], known: Division) -> Bool {
  is_one_word(piece) and every word: Word {
    if word.bytes == spelling(piece) { Troupe().can_say(known, word) }
  }
}

// Whatever stands between the spaces of a text, each with the number of its line.
pub spec fn pieces(lines: [Str]) -> [(Int, [u8])] {
  claim every piece in result { 0 <= piece.0 <= result[result.size - 1].0 < lines.size }

  last = lines.last() else return []
  pieces(lines[..lines.size - 1]) + last.word_list().map(piece => (lines.size - 1, piece))
}

// Reads a script that has no guests.
pub fn Script.parse(text: Str, known: Division) -> Script? {
  spec written = pieces(text.lines())

  // The cues are the words of the text, all of them and in order, and each keeps its line.
  claim if result is some(script) {
    script.known == known and script.cues.size == written.size and every at, cue in script.cues {
      cue.line == written[at].0 and cue.word.bytes == spelling(written[at].1)
    }
  }

  // No word falls off the page, which prints the lines up to `line_count`.
  claim if result is some(script) {
    every cue in script.cues { 0 <= cue.line < script.line_count() }
  }

  // A text is refused only if it's blank, or has something that isn't a word that `known` can say.
  claim if result is none {
    written.is_empty() or any piece in written { not is_sayable(piece.1, known) }
  }

  var cues = List<Cue>()
  lines = text.lines()
  for line, line_text in lines {
    // The cues so far are the words of the lines so far.
    invariant cues.size == pieces(lines[..line]).size
    invariant every at, cue in cues {
      cue.line == pieces(lines[..line])[at].0
        and cue.word.bytes == spelling(pieces(lines[..line])[at].1)
    }

    proof pieces_has_line(lines, line)
    for piece in line_text.words() { cues.push(try parse_cue(piece, line)) }
  }

  Script.assemble(cues, known, Troupe())
}

proof fn pieces_has_line(lines: [Str], line: Int) {
  require 0 <= line < lines.size
  claim every piece in lines[line].word_list() { pieces(lines).has((line, piece)) }

  if line < lines.size - 1 { pieces_has_line(lines[..lines.size - 1], line) }
}
