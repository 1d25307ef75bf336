import widgets/dialog
import widgets/shortcuts
import ../rules/word_list { vocabulary }
import ../state/keyboard

pub view Help(on.close) {
  <dialog.Dialog class="help" aria-label="The rules" on.close={on.close()}>
    <h2 tabindex="-1" autofocus>"How to play"</h2>
    <p>
      "You have one free hand, so five puppets have to share 26 letters. "
      "For each run of taps, the troupe says the most common word that fits, "
      "out of the {vocabulary.size.with_commas()} that it knows."
    </p>
    <p>
      <b>"Rehearse. "</b>
      "Red ink shows what would come out wrong. Drag a letter to another puppet, or click the "
      "letter and then the puppet. Mending one word may spoil another, but every play has an answer."
    </p>
    <p>
      <b>"Perform. "</b>
      "Tap out the script. Nine words in ten earn one star, and all of them earn two. For three, "
      "also stay within par, which counts the letters that end up on a new puppet."
    </p>
    <p><b>"Keys. "</b> "In a rehearsal, type a letter to pick it up."</p>
    <shortcuts.Sheet class="key-list" commands={keyboard.ad_lib_commands}/>
    <div class="buttons">
      <button class="primary" on.click={on.close()}>"On with the show"</button>
    </div>
  </dialog.Dialog>
}
