// What stands between the player and the stage.

pub type Dialog = help | playbill | writing_desk

pub table Notice | text: Str {
  unstageable    | "The troupe can’t stage that play any more. Try rewriting it."
}

pub var dialog: Dialog? = none
pub var notice: Notice? = none

pub fn open(chosen: Dialog) { @dialog = chosen }

pub fn close() { @dialog = none }

pub fn tell(news: Notice) { @notice = news }

pub fn dismiss() { @notice = none }
