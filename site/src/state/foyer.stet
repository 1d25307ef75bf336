// What stands between the player and the stage.

pub type Dialog = help | playbill | writing_desk

pub var dialog: Dialog? = none

pub fn open(chosen: Dialog) { @dialog = chosen }

pub fn close() { @dialog = none }
