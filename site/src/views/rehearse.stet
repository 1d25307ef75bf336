// The page of the book for rehearsing, which shows how the script would come out.
import icons { Icon }
import ../rules/alphabet { Letter, Word, letters_in }
import ../rules/prompter
import ../state/director
import ../state/playhouse
import ../state/rehearsal
import ./rivals { Rivals }
import ./script_page { PrintedCue, ScriptPage }

pub view Rehearse() {
  script = playhouse.play.script

  <p class="tally">
    <span><b>"{playhouse.score} of {script.cues.size}"</b> " words right"</span>
    <span>
      <b>{playhouse.letters_moved.with_noun("letter", "letters")}</b>
      " moved, par {playhouse.play.par()}"
    </span>
  </p>
  <ScriptPage script={script}>
    view word(at) {
      cue = script.cues[at]
      <button
        class="plain word"
        aria-pressed={at == rehearsal.studied}
        on.click={rehearsal.study(at)}
      >
        <PrintedCue cue={cue} spoken={playhouse.troupe.say_word(playhouse.division, cue.word)}/>
      </button>
    }
  </ScriptPage>
  <div class="buttons">
    <button class="ghost" disabled={not rehearsal.can_undo} on.click={rehearsal.undo_change()}>
      <Icon name={icons.undo_2}/>"Undo"
    </button>
    <button class="ghost" disabled={playhouse.letters_moved == 0} on.click={rehearsal.start_over()}>
      <Icon name={icons.rotate_ccw}/>"Start over"
    </button>
    <button class="ghost" disabled={playhouse.is_solved} on.click={rehearsal.ask_for_hint()}>
      <Icon name={icons.lightbulb}/>"Hint"
    </button>
    <button class.primary={playhouse.is_word_perfect} on.click={director.switch_to(:perform)}>
      "Curtain up"
    </button>
  </div>
  <Study word={rehearsal.studied_word}/>
}

view Study(word: Word) {
  <Rivals taps={playhouse.division.fingering(word)} wanted={word}/>
  if playhouse.troupe.say_word(playhouse.division, word) is some(rival) and rival != word {
    <p class="advice">
      <span>"To tell {word} from {rival}, split up one pair:"</span>
      for at, pair in prompter.pairs_to_part(letters_in(word), letters_in(rival)) key at {
        <span class="pair"><SmallTile letter={pair.0}/><SmallTile letter={pair.1}/></span>
      }
    </p>
  } else {
    <p class="advice">"{word} comes out right. Choose any word to see its rivals."</p>
  }
}

// state/controls.stet reads `data-letter`, for a finger that overlaps another and so gets no click.
view SmallTile(letter: Letter) {
  <button
    class="plain tile of-{playhouse.division.owner(letter).name}"
    data-letter="{Char(letter)}"
    aria-label="Move {Char(letter)}"
    aria-pressed={rehearsal.held == some(letter)}
    on.click={rehearsal.toggle(letter)}
  >
    "{Char(letter)}"
  </button>
}
