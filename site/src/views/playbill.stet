// The list of plays to choose from.
import icons { Icon }
import widgets/dialog
import ../rules/progress { PlayId }
import ../rules/stars { Stars }
import ../state/desk
import ../state/foyer
import ../state/manager
import ../state/playhouse
import ../state/shelf
import ./copy_link { CopyLink }
import ./review { StarRow }

pub view Playbill(on.close) {
  <dialog.Dialog aria-label="The plays" on.close={on.close()}>
    <h2>"Playbill"</h2>
    <ol>
      for listing in playhouse.career.playbill() {
        <li>
          <Choice
            id={:numbered(listing.number)}
            title="{listing.number}. {listing.title}"
            best={listing.best}
          />
        </li>
      }
    </ol>
    if not shelf.newest_first.is_empty() { <OwnPlays/> }
    <div class="buttons">
      <button on.click={choose(:numbered(playhouse.career.unseen_play()))}>
        <Icon name={icons.dices}/>"Make up a new play"
      </button>
      <button on.click={foyer.open(:writing_desk)}>
        <Icon name={icons.feather}/>"Write a play"
      </button>
      <button class="ghost" on.click={on.close()}>"Close"</button>
    </div>
  </dialog.Dialog>
}

view OwnPlays() {
  <h3>"Your plays"</h3>
  <ul class="own-plays">
    for (fingerprint, play) in shelf.newest_first key fingerprint {
      id = PlayId.own(fingerprint)
      <li>
        <Choice id={id} title={play.draft.title} best={playhouse.career.best(id)}/>
        <div class="errands" role="group" aria-label={play.draft.title}>
          <button class="ghost small" on.click={desk.rewrite(play.draft)}>
            <Icon name={icons.feather}/>"Rewrite"
          </button>
          <button class="ghost small" on.click={manager.delete(play.draft)}>
            <Icon name={icons.trash_2}/>"Delete"
          </button>
          <CopyLink draft={play.draft}/>
        </div>
      </li>
    }
  </ul>
}

view Choice(id: PlayId, title: Str, best: Stars) {
  is_current = id == playhouse.id

  <button
    class="plain listing"
    aria-current={is_current}
    autofocus={is_current}
    on.click={choose(id)}
  >
    <span>"{title} "</span>
    <StarRow earned={best}/>
  </button>
}

fn choose(id: PlayId) {
  manager.put_on(id)
  foyer.close()
}
