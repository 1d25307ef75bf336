// What stands between the player and the stage.
import ../rules/draft { Draft }

pub type Dialog = help | playbill | writing_desk
pub type Notice = bad_link | unstageable | unsaved(Draft)

pub var dialog: Dialog? = none
pub var notice: Notice? = none

pub fn open(chosen: Dialog) { @dialog = chosen }

pub fn close() { @dialog = none }

pub fn tell(news: Notice) { @notice = news }

pub fn dismiss() { @notice = none }
