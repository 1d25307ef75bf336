// Which play is on, and how its letters are dealt.
import ../rules/division { Division }
import ../rules/repertoire { written_plays }

pub var play = written_plays[0]
pub var division = written_plays[0].opening

pub live score = @play.script.score(@division)
pub live is_word_perfect = @score == @play.script.cues.size
pub live letters_moved = @play.letters_moved(@division)

pub fn deal(dealt: Division) { @division = dealt }
