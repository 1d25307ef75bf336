// The page of the book for ad-libbing, which writes down whatever the troupe says.
import icons { Icon }
import ../state/ad_lib
import ../state/director
import ./rivals { Rivals }
import ./script_page { wording }

pub view Improvise() {
  if ad_lib.spoken.is_empty() {
    <p class="aside">
      "Put the script down, and tap whatever you like. End each word with Space or Say it. Can you get the stagehands to lower a prop?"
    </p>
  } else {
    <p class="transcript">{ad_lib.spoken.map(utterance => wording(utterance.word)).join(" ")}</p>
  }
  <div class="buttons">
    <button class="ghost" disabled={ad_lib.latest is none} on.click={director.take_back()}>
      <Icon name={icons.undo_2}/>"Undo"
    </button>
    <button class="ghost" disabled={ad_lib.latest is none} on.click={ad_lib.clear()}>
      <Icon name={icons.eraser}/>"Clear"
    </button>
  </div>
  if ad_lib.latest is some(utterance) { <Rivals taps={utterance.taps} wanted={utterance.word}/> }
}
