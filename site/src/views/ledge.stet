// The board along the front of the stage, which says what to do next.
import ../rules/alphabet { Word, apostrophe, spell_out }
import ../rules/prompter { Effect }
import ../state/ad_lib
import ../state/director
import ../state/playhouse
import ../state/rehearsal
import ../state/show
import ./review { StarRow, headline }
import ./rivals { Taps }

pub view Ledge() {
  <div class="ledge" role="status">
    match director.mode {
      :rehearse => "{rehearsal_message()}"
      :perform => if show.current.cue() is some(cue) {
        <CueCard word={cue.word}/>
      } else {
        <Applause/>
      }
      :ad_lib => <OpenRun/>
    }
  </div>
}

// A longer word fits a phone only with each key under its letter.
const roomy_word = 6

// The word to tap next, with the key for each of its letters.
view CueCard(word: Word) {
  run = show.current.run
  is_narrow = word.char_count() > roomy_word

  for at, (letter, has_apostrophe) in spell_out(word) key at {
    puppet = show.current.division.owner(letter)
    <span
      class="cue-letter of-{puppet.name}"
      class.narrow={is_narrow}
      class.next={at == run.size}
      class.tapped={at < run.size}
      class.slipped={at < run.size and run[at] != puppet}
    >
      "{Char(letter)}"<small>"{puppet.number}"</small>
    </span>
    if has_apostrophe {
      <span class="apostrophe" class.narrow={is_narrow}>{apostrophe}</span>
    }
  }
}

// state/controls.stet reads `data-say-it`, for a finger that overlaps another and so gets no click.
view OpenRun() {
  if ad_lib.run.is_empty() {
    "Tap any puppets, and see what comes out."
  } else {
    <Taps taps={ad_lib.run}/>
    <button class="say" data-say-it="" on.click={director.end_word()}>"Say it"</button>
  }
}

view Applause() {
  <strong>{headline(show.tally.stars())} " " <StarRow earned={show.tally.stars()}/></strong>
}

const over_par =
  "Every word is right, but you’re over par. Perform for two stars, or try for three."

fn rehearsal_message() -> Text {
  match rehearsal.news {
    :hinted(move) => "Psst! In the prompter’s answer, {move.to.title} has the {Char(move.letter)}."
    :empty_handed => "Pick up a letter first, and then tap the puppet who should have it."
    :moved(move, effect) => "{move.to.title} takes {Char(move.letter)}. {describe(effect)}"
    :quiet if rehearsal.held is some(letter) =>
      "Who gets the {Char(letter)}? The tags count words mended (+) and spoiled (−)."
    :quiet if playhouse.is_solved => "Every word comes out right. It’s time to perform!"
    :quiet if playhouse.is_word_perfect => over_par
    :quiet => "Words with the same taps get mixed up. Drag a letter to another puppet."
  }
}

fn describe(effect: Effect) -> Text {
  if playhouse.is_solved { return "Now every word is right. It’s time to perform!" }
  if playhouse.is_word_perfect { return over_par }

  match (effect.mended.is_empty(), effect.spoiled.is_empty()) {
    (true, true) => "That mends nothing, and spoils nothing."
    (false, true) => "That mends {name_words(effect.mended)}."
    (true, false) => "That spoils {name_words(effect.spoiled)}."
    (false, false) =>
      "That mends {name_words(effect.mended)}, but spoils {name_words(effect.spoiled)}."
  }
}

fn name_words(words: [Word]) -> Text {
  var names = List<Word>()
  for word in words {
    if not names.has(word) { names.push(word) }
  }

  names.join(", ")
}
