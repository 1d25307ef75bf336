// News that stays above the stage until it's dismissed.
import icons { Icon }
import ../state/foyer
import ../state/playhouse

pub view Notices() {
  if playhouse.tells_of_lost_save {
    <Banner on.dismiss={playhouse.dismiss_lost_save()}>
      <p role="alert">
        "Your saved letters and stars couldn’t be read, so every play starts afresh."
      </p>
    </Banner>
  }
  if foyer.notice is some(notice) {
    <Banner on.dismiss={foyer.dismiss()}>
      <p role="alert">{notice.text}</p>
    </Banner>
  }
}

view Banner(children: view(), on.dismiss) {
  <div class="banner">
    children()
    <button class="ghost icon" aria-label="Dismiss" on.click={on.dismiss()}>
      <Icon name={icons.x}/>
    </button>
  </div>
}
