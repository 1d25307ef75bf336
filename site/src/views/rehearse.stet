// The page of the book for rehearsing, which shows how the script would come out.
import icons { Icon }
import ../rules/troupe
import ../state/playhouse
import ../state/rehearsal
import ./script_page { PrintedCue, ScriptPage }

pub view Rehearse() {
  script = playhouse.play.script

  <p class="tally">
    <span><b>"{playhouse.score} of {script.cues.size}"</b> " words right"</span>
    <span>
      <b>{playhouse.letters_moved.with_noun("letter", "letters")}</b>
      " moved, par {playhouse.play.par()}"
    </span>
  </p>
  <ScriptPage script={script}>
    view word(at) {
      cue = script.cues[at]
      <PrintedCue cue={cue} spoken={troupe.say_word(playhouse.division, cue.word)}/>
    }
  </ScriptPage>
  <div class="buttons">
    <button class="ghost" disabled={not rehearsal.can_undo} on.click={rehearsal.undo_change()}>
      <Icon name={icons.undo_2}/>"Undo"
    </button>
    <button class="ghost" disabled={playhouse.letters_moved == 0} on.click={rehearsal.start_over()}>
      <Icon name={icons.rotate_ccw}/>"Start over"
    </button>
    <button class="ghost" disabled={playhouse.is_word_perfect} on.click={rehearsal.ask_for_hint()}>
      <Icon name={icons.lightbulb}/>"Hint"
    </button>
  </div>
}
