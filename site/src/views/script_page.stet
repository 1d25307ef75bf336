// A script as it's printed, with whatever the troupe gets wrong written in above it.
import ../rules/alphabet { Word, apostrophe, spell_out }
import ../rules/cue { Cue }
import ../rules/script { Script }
import ../state/playhouse
import ../state/rehearsal

// What's shown for a run of taps that spells no word.
pub const mumble = "mmf?"

pub fn wording(spoken: Word?) -> Text { spoken else mumble }

// `word` draws the cue at each position in the script.
pub view ScriptPage(script: Script, word: view(Int)) {
  <div class="script">
    for line in 0..script.line_count() {
      <p>
        for at, cue in script.cues key at {
          if cue.line == line { word(at) }
        }
      </p>
    }
  </div>
}

pub view PrintedCue(cue: Cue, spoken: Word?) {
  is_wrong = spoken != some(cue.word)
  label: Text = if is_wrong { "{cue.word}, said as {wording(spoken)}" } else { cue.word }

  // Without the label, a screen reader would spell the word out.
  <span class="cue" class.wrong={is_wrong} role="img" aria-label={label}>
    {cue.before}
    <span class="letters">
      for at, (letter, has_apostrophe) in spell_out(cue.word) key at {
        <span
          class="letter of-{playhouse.division.owner(letter).name}"
          class.held={rehearsal.held == some(letter)}
        >
          "{Char(letter)}"
        </span>
        if has_apostrophe { <span class="apostrophe">{apostrophe}</span> }
      }
      if is_wrong { <span class="instead">{wording(spoken)}</span> }
    </span>
    {cue.after}
  </span>
}
