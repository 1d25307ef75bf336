// The form for writing a play.
import widgets/dialog
import ../rules/draft { Fault }
import ../rules/play { Scene }
import ../rules/staging { Refusal }
import ../state/desk
import ./scenery { Backdrop }

pub view WritingDesk(on.close) {
  <dialog.Dialog class="desk" aria-labelledby="desk-title" on.close={on.close()}>
    <h2 id="desk-title">"A play of your own"</h2>
    <form on.submit={desk.stage()}>
      <div>
        <label>
          "Title"
          <input autocomplete="off" value={desk.draft.title} on.input={desk.set_title(value)}/>
        </label>
        <Scenes/>
      </div>
      <div>
        <label>
          "Script"
          <textarea
            aria-describedby="proofs"
            placeholder="A birthday message, or a rhyme"
            value={desk.draft.script}
            on.input={desk.set_script(value)}
          ></textarea>
        </label>
        <Proofs/>
        if desk.refusal is some(refusal) { <Refused refusal={refusal}/> }
        <div class="buttons">
          <button class="primary">"Stage it"</button>
          <button type="button" class="ghost" on.click={on.close()}>"Close"</button>
        </div>
      </div>
    </form>
  </dialog.Dialog>
}

view Scenes() {
  <fieldset>
    <legend>"Scene"</legend>
    for scene in Scene.all {
      <label class="scene">
        <svg viewBox="0 0 800 440" aria-hidden="true"><Backdrop scene={scene}/></svg>
        <input
          type="radio"
          name="scene"
          checked={desk.draft.scene == scene}
          on.change={desk.set_scene(scene)}
        />
        <span>{scene.name}</span>
      </label>
    }
  </fieldset>
}

view Proofs() {
  guests = desk.reading.troupe.guests

  <div id="proofs">
    <p class="count">
      <b>{desk.reading.word_count().with_noun("word", "words")}</b>
      <span>
        if guests.is_empty() { "No guests" } else { "Guests: {guests.join(", ")}" }
      </span>
    </p>
    <ul class="faults">
      for at, fault in desk.reading.faults() key at { <li>{describe(fault)}</li> }
    </ul>
    <small>"Guests are words learned just for this play."</small>
  </div>
}

view Refused(refusal: Refusal) {
  <div id="refusal" class="refusal" role="alert">
    match refusal {
      :faulty => <p>"That has to be put right before the play can be staged."</p>
      :unsayable(misses) => {
        <p><b>"The troupe couldn’t find a way to say all of this"</b></p>
        <p>"Its best try got {misses.map(miss => miss.word).join(", ")} wrong."</p>
        for miss in misses key miss.word {
          if miss.cause is :twin(twin) {
            <p>
              "{miss.word} has the same letters as {twin}, so the troupe would always say {twin}."
            </p>
          }
        }
      }
      :nothing_to_mix_up => <p>"There’s nothing here to mix up. Add a few words."</p>
    }
  </div>
}

fn describe(fault: Fault) -> Text {
  match fault {
    :no_title => "The play needs a title."
    :long_title(size) =>
      "The title has {size} characters, and may have {draft.max_title_characters}."
    :no_words => "The script needs at least one word."
    :too_many_words(count) => "The script has {count} words, and may have {draft.max_words}."
    :too_many_lines(count) => "The script has {count} lines, and may have {draft.max_lines}."
    :too_many_characters(count) =>
      "The script has {count} characters, and may have {draft.max_characters}."
    :too_many_guests(count) => "The play has {count} guests, and may have {draft.max_guests}."
    :refused_words(words) =>
      "The troupe can’t say {words.map(word => "“{word}”").join(", ")}. A word is 1 to "
        + "{draft.max_word_letters} of the letters A to Z, with only punctuation before or after. "
        + "It may have apostrophes, each between two letters."
  }
}
