// Steps and readings that the page's tests share.
import test_tabs { BrowserTab, css }

pub fn give(tab: BrowserTab, letter: Str, key: Int) {
  tab.click("Letter {letter}")
  tab.click(css(".tray:nth-child({key}) .key"))
}

// The letters on show, as in "ABCDE FGHIJ KLMNO PQRST UVWXYZ".
pub fn trays(tab: BrowserTab) -> Text {
  [1, 2, 3, 4, 5].map(key => tab.texts(css(".tray:nth-child({key}) .tile")).join("")).join(" ")
}

pub fn mix_ups(tab: BrowserTab) -> List<Text> { tab.texts(css(".script .instead")) }

pub fn ledge(tab: BrowserTab) -> Text { tab.texts(css(".ledge")).join("") }

pub fn tally(tab: BrowserTab) -> List<Text> { tab.texts(css(".tally > span")) }

pub const first_opening = "EFKMT GIRVZ HJPSY ANOUWX BCDLQ"

pub fn rivals(tab: BrowserTab) -> List<Text> { tab.texts(css(".rivals li")) }

// The word in the speech bubble, and under it, the word that it should have been.
pub fn bubble(tab: BrowserTab) -> List<Text> { tab.texts(css(".bubble text")) }
