// News that stays above the stage until it's dismissed.
import icons { Icon }
import ../state/foyer { Notice }
import ./copy_link { CopyLink }

pub view Notices() {
  // A notice that replaces another takes over its banner, so the focus stays where it is.
  for notice in foyer.notices key notice.is_lasting() {
    <div class="banner">
      <Message notice={notice}/>
      <button class="ghost icon" aria-label="Dismiss" on.click={foyer.dismiss(notice)}>
        <Icon name={icons.x}/>
      </button>
    </div>
  }
}

view Message(notice: Notice) {
  match notice {
    :lost_save => <p role="alert">
      "Your saved letters and stars couldn’t be read, so every play starts afresh."
    </p>
    :bad_link => <p role="alert">"That link doesn’t hold a play"</p>
    :unstageable => <p role="alert">
      "The troupe can’t stage that play any more. Try rewriting it."
    </p>
    :unsaved(draft) => {
      <p role="alert">"This browser couldn’t save your play, so keep its link."</p>
      <CopyLink key={draft.fingerprint()} draft={draft}/>
    }
  }
}
