// The list of plays to choose from.
import icons { Icon }
import widgets/dialog
import ../rules/repertoire { PlayNumber }
import ../state/director
import ../state/foyer
import ../state/playhouse
import ./review { StarRow }

pub view Playbill(on.close) {
  fn choose(number: PlayNumber) {
    director.put_on(number)
    on.close()
  }

  <dialog.Dialog aria-label="The plays" on.close={on.close()}>
    <h2>"Playbill"</h2>
    <ol>
      for listing in playhouse.career.playbill() {
        is_current = listing.number == playhouse.number
        <li>
          <button
            class="plain listing"
            aria-current={is_current}
            autofocus={is_current}
            on.click={choose(listing.number)}
          >
            <span>"{listing.number}. {listing.title} "</span>
            <StarRow earned={listing.best}/>
          </button>
        </li>
      }
    </ol>
    <div class="buttons">
      <button on.click={choose(playhouse.career.unseen_play())}>
        <Icon name={icons.dices}/>"Make up a new play"
      </button>
      <button on.click={foyer.open(:writing_desk)}><Icon name={icons.feather}/>"Write a play"</button>
      <button class="ghost" on.click={on.close()}>"Close"</button>
    </div>
  </dialog.Dialog>
}
