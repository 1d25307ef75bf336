// News that stays above the stage until it's dismissed.
import icons { Icon }
import ../state/foyer
import ../state/playhouse
import ./copy_link { CopyLink }

pub view Notices() {
  if playhouse.tells_of_lost_save {
    <Banner on.dismiss={playhouse.dismiss_lost_save()}>
      <p role="alert">
        "Your saved letters and stars couldn’t be read, so every play starts afresh."
      </p>
    </Banner>
  }
  if foyer.notice is some(notice) {
    <Banner on.dismiss={foyer.dismiss()}>
      match notice {
        :bad_link => <p role="alert">"That link doesn’t hold a play"</p>
        :unstageable => <p role="alert">
          "The troupe can’t stage that play any more. Try rewriting it."
        </p>
        :unsaved(draft) => {
          <p role="alert">"This browser couldn’t save your play, so keep its link."</p>
          <CopyLink key={draft.fingerprint()} draft={draft}/>
        }
      }
    </Banner>
  }
}

view Banner(children: view(), on.dismiss) {
  <div class="banner">
    children()
    <button class="ghost icon" aria-label="Dismiss" on.click={on.dismiss()}>
      <Icon name={icons.x}/>
    </button>
  </div>
}
