// Opening, staging and deleting plays. Once one is on, director.stet takes over.
import widgets/dialog
import ../rules/draft { Draft }
import ../rules/progress { PlayId }
import ../rules/staging { Refusal }
import ./director
import ./foyer
import ./playhouse { Booking }
import ./rehearsal
import ./shelf

pub fn put_on(id: PlayId) {
  if id == playhouse.id { return }
  if playhouse.book(id) is some(booking) { open(booking) } else { foyer.tell(:unstageable) }
}

fn open(booking: Booking) {
  director.begin(:rehearse)
  rehearsal.forget()
  foyer.clear_passing_notices()
  playhouse.open(booking)
  if booking.id is :own(fingerprint) and shelf.unsaved.get(fingerprint) is some(play) {
    foyer.tell(:unsaved(play.draft))
  }
}

pub fn put_on_next() {
  match playhouse.id {
    :numbered(number) => put_on(:numbered(number.checked_add(1) else 1))
    :own(_) => foyer.open(:playbill)
  }
}

// Keeps a draft's play and puts it on. If it's refused, nothing changes.
pub fn premiere(draft: Draft) -> Refusal? {
  match staging.stage(draft.read()) {
    :refused(refusal) => refusal
    :staged(play) => {
      fingerprint = draft.fingerprint()
      shelf.keep(draft)
      foyer.close()
      open(Booking { id: :own(fingerprint), play })
      none
    }
  }
}

pub action delete(draft: Draft) {
  skip if running

  is_sure = await dialog.confirm(
    "Delete “{draft.title}”?",
    detail: "Its script, letters and stars will be gone.",
    accept: "Delete it",
    decline: "Keep it",
    is_destructive: true,
  )
  if not is_sure { return }

  playhouse.forget(draft.fingerprint())
  shelf.remove(draft.fingerprint())
}

task leave_a_deleted_play {
  run while playhouse.is_deleted

  // This tab may have saved its letters just as another deleted it.
  if playhouse.id is :own(fingerprint) { playhouse.forget(fingerprint) }
  put_on(:numbered(1))
}
