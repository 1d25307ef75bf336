import test_tabs { BrowserTab, css, open_tab }
import ../driver { Silence, first_opening, tally, trays, write }
import ../loudspeaker { Loudspeaker }
import ../rules/draft { Draft }
import ../rules/helpers { bears, maya, titled }

with test_tabs, Loudspeaker = Silence {}

fn counts(tab: BrowserTab) -> List<Text> { tab.texts(css(".count > *")) }

fn faults(tab: BrowserTab) -> List<Text> { tab.texts(css(".faults li")) }

test "the form counts the words and lists the guests, and keeps its draft" {
  tab = open_tab("/")
  write(tab, maya)
  if each(false, true) { tab.reload() } else { tab.click("Close") }
  tab.click("Playbill")
  tab.click("Write a play")
  expect tab.value("Title") == "For Maya" and tab.value("Script") == maya.script
  expect tab.is_checked("hall") and tab.count(css(".scene")) == 7
  expect counts(tab) == ["17 words", "Guests: BIRTHDAY, MAYA, OSCAR"] and faults(tab).is_empty()
}

const broken: List<(Draft, Text)> = [
  (
    titled("Zoë, don't eat 42 hippopotamuses"),
    "The troupe can’t say “Zoë”, “don't”, “42”, “hippopotamuses”. A word is 1 to 12 of the letters A to Z, with only punctuation before or after.",
  ),
  (Draft { ..maya, title: " " }, "The play needs a title."),
  (Draft { ..bears, title: bears.title + "!" }, "The title has 41 characters, and may have 40."),
  (titled(" "), "The script needs at least one word."),
  (titled(bears.script + " Oh!"), "The script has 61 words, and may have 60."),
  (titled("no\n".repeat(9)), "The script has 9 lines, and may have 8."),
  (titled("No{"!".repeat(499)}"), "The script has 501 characters, and may have 500."),
  (titled("Maya Oscar Molly Lolly Tessa Petra Sam"), "The play has 7 guests, and may have 6."),
]

test "the form names each broken limit and refused word" {
  (written, fault) = broken[each(0..broken.size)]
  tab = open_tab("/")
  write(tab, written)
  expect faults(tab) == [fault]
}

test "typing in the form moves no letter and taps no puppet" {
  tab = open_tab("/")
  tab.click(each("Rehearse", "Perform", "Ad lib"))
  tab.press("f")
  before = tally(tab)
  write(tab, titled("x"))
  tab.type("Title", "2h4 131")
  tab.type("Script", "2h4 131 ")
  tab.press_in("hall", "2")
  tab.press_in("Close", "2")
  expect tab.value("Script") == "2h4 131 " and counts(tab) == ["2 words", "No guests"]
  tab.click("Close")
  expect trays(tab) == first_opening and tally(tab) == before
  expect tab.count(css(".tapped, .ledge .tap, .transcript")) == 0
}
