// What stands between the player and the stage.
import ../rules/draft { Draft }
import ./playhouse

pub type Dialog = help | playbill | writing_desk
pub type Notice = lost_save | bad_link | unstageable | unsaved(Draft)

pub var dialog: Dialog? = none

// The banners, from the top.
pub var notices: List<Notice> = if playhouse.is_save_unreadable { [:lost_save] } else { [] }

// A lasting notice stays until it's dismissed. Any other gives way to the next, or to a new play.
pub fn Notice.is_lasting(self) -> Bool { self == :lost_save }

pub fn open(chosen: Dialog) { @dialog = chosen }

pub fn close() { @dialog = none }

pub fn tell(news: Notice) {
  clear_passing_notices()
  @notices.push(news)
}

pub fn clear_passing_notices() { @notices.retain(notice => notice.is_lasting()) }

pub fn dismiss(dismissed: Notice) { @notices.retain(notice => notice != dismissed) }
