// The page of the book for performing, which follows the player through the script.
import icons { Icon }
import ../state/director
import ../state/show
import ./review { Review }
import ./rivals { Rivals }
import ./script_page { PrintedCue, ScriptPage }

pub view Perform() {
  (script, spoken) = (show.current.script, show.current.spoken)

  <p class="tally">
    <span><b>"{spoken.size} of {script.cues.size}"</b> " words spoken"</span>
    <span><b>"{show.tally.right}"</b> " right"</span>
  </p>
  <ScriptPage script={script}>
    view word(at) {
      cue = script.cues[at]
      <span class.current={at == spoken.size} class.to-come={at > spoken.size}>
        <PrintedCue cue={cue} spoken={if at < spoken.size { spoken[at].word } else { cue.word }}/>
      </span>
    }
  </ScriptPage>
  if show.current.is_over() { <Review/> } else { <Controls/> }
  if director.speech is some(speech) {
    <Rivals taps={speech.taps} wanted={speech.wanted}/>
  } else {
    <p class="aside">
      "Spell each word by tapping the puppets, or with the keys 1 to 5. The troupe speaks at its last letter."
    </p>
  }
}

view Controls() {
  has_begun = not (show.current.spoken.is_empty() and show.current.run.is_empty())

  <div class="buttons">
    <button class="ghost" disabled={not has_begun} on.click={director.take_back()}>
      <Icon name={icons.undo_2}/>"Undo"
    </button>
    <button class="ghost" disabled={not has_begun} on.click={director.from_the_top()}>
      <Icon name={icons.rotate_ccw}/>"From the top"
    </button>
    <button on.click={director.toggle_troupe()}>
      if director.is_troupe_playing {
        <Icon name={icons.pause}/>"Pause"
      } else {
        <Icon name={icons.play}/>"Tap it for me"
      }
    </button>
  </div>
}
