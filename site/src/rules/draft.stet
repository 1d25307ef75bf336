// A play as the player writes it, and what the form finds wrong with it.
import codec
import json { Json }
import sha256
import unicode
import ./cue { Cue, parse_cue }
import ./play { Scene }
import ./troupe { Troupe }

pub const max_title_characters = 40
pub const max_words = 60
pub const max_lines = 8
pub const max_characters = 500
pub const max_word_letters = 12
pub const max_guests = 6

pub data Draft { title: Text, scene: Scene, script: Text }
pub Draft is Json

// Drops surplus spaces and blank lines.
pub fn Draft.tidied(self) -> Draft {
  lines = lines_of(@script).map(line => tidy_line(line)).filter(line => not line.is_empty())
  Draft { title: tidy_line(@title), scene: @scene, script: lines.join("\n") }
}

// Two drafts are the same play if they differ only in spacing, in the script's case, and in which
// apostrophe is inside its words. Saves go by this, so any other mark has to stay as it's written.
pub fn Draft.fingerprint(self) -> Text {
  tidy = @tidied()
  lines = lines_of(tidy.script).map(line => unicode.words(line).map(as_printed).join(" "))
  codec.hex(sha256.sha256("{tidy.title}\n{tidy.scene.name}\n{lines.join("\n")}"))
}

fn as_printed(piece: Str) -> Text { parse_cue(piece, 0)?.printed() else piece.upper_ascii() }

fn lines_of(script: Str) -> List<Str> { script.split('\n').list() }

fn tidy_line(line: Str) -> Text { unicode.words(line).join(" ") }

pub type Fault =
  | no_title
  | long_title(characters: Int)
  | no_words
  | too_many_words(Int)
  | too_many_lines(Int)
  | too_many_characters(Int)
  | too_many_guests(Int)
  | refused_words(List<Text>)

// What a draft comes to, once it's tidied. Whatever stands between spaces is a cue, or is refused.
pub type Reading {
  pub readonly draft: Draft,
  pub readonly cues: List<Cue>,
  pub readonly refused: List<Text>,
  pub readonly troupe: Troupe,
}
  claim every cue in @cues { is_allowed(cue) }
  claim @troupe == Troupe.cast_for(@cues.map(cue => cue.word))

pub fn Draft.read(self) -> Reading {
  claim result.draft == @tidied()

  draft = @tidied()
  var cues = List<Cue>(), refused = List<Text>()
  for line, text in lines_of(draft.script) {
    for piece in unicode.words(text) {
      if parse_cue(piece, line) is some(cue) and is_allowed(cue) {
        cues.push(cue)
      } else {
        bare = unicode.trim_where(piece, is_punctuation)
        refused.push(if bare.is_empty() { piece } else { bare })
      }
    }
  }

  troupe = Troupe.cast_for(cues.map(cue => cue.word))
  Reading { draft, cues, refused, troupe }
}

fn is_allowed(cue: Cue) -> Bool {
  cue.letter_count() <= max_word_letters
    and unicode.trim_where(cue.before + cue.after, is_punctuation).is_empty()
}

fn is_punctuation(mark: Char) -> Bool { unicode.category(mark).label.starts_with("P") }

pub fn Reading.word_count(self) -> Int { @cues.size + @refused.size }

// The owner's limits, written apart from the constants that the code uses.
pub spec fn Reading.is_within_limits(self) -> Bool {
  1 <= @draft.title.char_count() <= 40
    and 1 <= @cues.size <= 60
    and lines_of(@draft.script).size <= 8
    and @draft.script.char_count() <= 500
    and @troupe.guests.size <= 6
    and @refused.is_empty()
    and every cue in @cues { cue.letter_count() <= 12 }
}

pub fn Reading.faults(self) -> List<Fault> {
  claim result.is_empty() == @is_within_limits()

  (title, characters) = (@draft.title.char_count(), @draft.script.char_count())
  (words, lines, guests) = (@word_count(), lines_of(@draft.script).size, @troupe.guests.size)

  var faults = List<Fault>()
  if title == 0 { faults.push(:no_title) }
  if title > max_title_characters { faults.push(:long_title(title)) }
  if words == 0 { faults.push(:no_words) }
  if words > max_words { faults.push(:too_many_words(words)) }
  if lines > max_lines { faults.push(:too_many_lines(lines)) }
  if characters > max_characters { faults.push(:too_many_characters(characters)) }
  if guests > max_guests { faults.push(:too_many_guests(guests)) }
  if not @refused.is_empty() { faults.push(:refused_words(Set.of(@refused).keys())) }
  faults
}
