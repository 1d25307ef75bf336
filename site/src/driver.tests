// Steps and readings that the page's tests share.
import test_tabs { BrowserTab, css, open_blank_tab, wait }
import ./loudspeaker { Loudspeaker }
import ./rules/draft { Draft }
import ./rules/link

pub data Silence {}

pub Silence is Loudspeaker {
  fn play_note(self, _frequency: F64) {}
  fn speak(self, _text: Str, _pitch: F64) {}
}

pub type Device = mouse | touch_screen

// A touch screen and a save both have to be there before the page loads.
pub fn open_on(
  device: Device,
  address: Str = "/",
  save: Str? = none,
  browser: Str = "tab",
) -> BrowserTab {
  tab = open_blank_tab(browser)
  if device == :touch_screen { tab.add_touch_screen() }
  if save is some(progress) { tab.store(:local, "progress", progress) }
  tab.visit(address)
  tab
}

pub fn give(tab: BrowserTab, letter: Str, key: Int) {
  tab.press(letter.lower_ascii())
  tab.press("{key}")
}

// The letters on show, as in "ABCDE FGHIJ KLMNO PQRST UVWXYZ".
pub fn trays(tab: BrowserTab) -> Text {
  [1, 2, 3, 4, 5].map(key => tab.texts(css(".tray:nth-child({key}) .tile")).join("")).join(" ")
}

pub fn mix_ups(tab: BrowserTab) -> List<Text> { tab.texts(css(".script .instead")) }

pub fn ledge(tab: BrowserTab) -> Text { tab.texts(css(".ledge")).join("") }

pub fn tally(tab: BrowserTab) -> List<Text> { tab.texts(css(".tally > span")) }

pub const first_opening = "EFKMT GIRVZ HJPSY ANOUWX BCDLQ"

pub fn rivals(tab: BrowserTab) -> List<Text> { tab.texts(css(".rivals li")) }

// The word in the speech bubble, and under it, the word that it should have been.
pub fn bubble(tab: BrowserTab) -> List<Text> { tab.texts(css(".bubble text")) }

// Taps the keys for a run of digits such as "131 1242", in which the spaces are only for the
// reader.
pub fn tap_out(tab: BrowserTab, digits: Str) {
  for digit in digits.replace(" ", "").chars { tab.click(css(".tray:nth-child({digit}) .key")) }
}

// Ad-libs a word for each group of digits, as in "131 1242".
pub fn ad_lib(tab: BrowserTab, runs: Str) {
  tab.click("Ad lib")
  for run in runs.split(' ') {
    tap_out(tab, run)
    tab.click("Say it")
  }
}

pub fn transcript(tab: BrowserTab) -> Text { tab.texts(css(".transcript")).join("") }

pub fn mend_first_play(tab: BrowserTab) {
  give(tab, "F", 2)
  give(tab, "H", 4)
}

pub const mended_taps = "141 1242 111 4 2242 1233 11 21 3425 141 1242 244 4411"

pub fn watch_performance(tab: BrowserTab) {
  tab.click("Curtain up")
  tab.click("Tap it for me")
  wait(1m)
}

pub fn review(tab: BrowserTab) -> List<Text> { tab.texts(css(".review h3, .review p")) }

pub fn choose_play(tab: BrowserTab, number: Int) {
  tab.click("Playbill")
  tab.click(css("ol > li:nth-child({number}) .listing"))
}

// Opens the form, and fills it in.
pub fn write(tab: BrowserTab, draft: Draft) {
  tab.click("Playbill")
  tab.click("Write a play")
  tab.type("Title", draft.title)
  tab.click(draft.scene.name)
  tab.type("Script", draft.script)
}

pub fn stage(tab: BrowserTab, draft: Draft) {
  write(tab, draft)
  tab.click("Stage it")
}

pub fn counts(tab: BrowserTab) -> List<Text> { tab.texts(css(".count > *")) }

pub fn faults(tab: BrowserTab) -> List<Text> { tab.texts(css(".faults li")) }

pub fn refusal(tab: BrowserTab) -> List<Text> { tab.texts(css(".refusal p")) }

pub fn address_of(draft: Draft) -> Text { "/#{link.pack(draft)}" }

pub fn title(tab: BrowserTab) -> Text { tab.texts(css("#play-title")).join("") }

// All that makes a puzzle, as the page shows it.
pub fn puzzle(tab: BrowserTab) -> List<Text> {
  scene = tab.attribute(css("[data-scene]"), "data-scene") else panic("there's no scene")
  tab.texts(css(".script p")) + tally(tab) + [title(tab), scene, trays(tab)]
}

pub fn notices(tab: BrowserTab) -> List<Text> { tab.texts(css(".banner > p")) }

pub fn listings(tab: BrowserTab) -> List<Text> {
  tab.click("Playbill")
  texts = tab.texts(css(".listing"))
  tab.click("Close")
  texts
}

// What the playbill lists under "Your plays".
pub fn own_plays(tab: BrowserTab) -> List<Text> {
  tab.click("Playbill")
  texts = tab.texts(css(".own-plays .listing"))
  tab.click("Close")
  texts
}

// Rows count from one, which is the newest play.
pub fn choose_own_play(tab: BrowserTab, row: Int) {
  tab.click("Playbill")
  tab.click(css(".own-plays > li:nth-child({row}) .listing"))
}

pub const alphabetical = "ABCDE FGHIJ KLMNO PQRST UVWXYZ"

pub fn deal_as(tab: BrowserTab, groups: Str) {
  for at, group in groups.split(' ').list() {
    for letter in group.chars { give(tab, "{letter}", at + 1) }
  }
}

pub fn take_hints(tab: BrowserTab) {
  while tab.is_enabled("Hint") {
    tab.click("Hint")
    tab.click(css(".key.hinted"))
  }
}

// Takes every hint, and lets the troupe tap, which takes over a minute for sixty words.
pub fn win_by_hints(tab: BrowserTab) {
  take_hints(tab)
  watch_performance(tab)
  wait(30s)
}

// Presses one of the buttons under a play of the player's own.
pub fn act_on(tab: BrowserTab, row: Int, button: Str) {
  tab.click("Playbill")
  tab.click(css(".own-plays > li:nth-child({row}) button", text: button))
}
