import test_tabs { css, open_tab }
import ../driver {
  Silence, ad_lib, alphabetical, bubble, choose_play, counts, deal_as, faults, first_opening,
  mix_ups, own_plays, refusal, review, rivals, stage, tally, tap_out, title, transcript, trays,
  win_by_hints, write,
}
import ../loudspeaker { Loudspeaker }
import ../rules/draft { Draft }
import ../rules/helpers { bears, maya, molly, titled }

with test_tabs, Loudspeaker = Silence {}

test "the form counts the words and lists the guests, and keeps its draft" {
  tab = open_tab("/")
  write(tab, maya)
  if each(false, true) { tab.reload() } else { tab.click("Close") }
  tab.click("Playbill")
  tab.click("Write a play")
  expect tab.value("Title") == "For Maya" and tab.value("Script") == maya.script
  expect tab.is_checked("hall") and tab.count(css(".scene")) == 7
  expect counts(tab) == ["17 words", "Guests: BIRTHDAY, MAYA, OSCAR"] and faults(tab).is_empty()
}

const broken: List<(Draft, Text)> = [
  (
    titled("Zoë, don''t eat 42 hippopotamuses"),
    "The troupe can’t say “Zoë”, “don''t”, “42”, “hippopotamuses”. A word is 1 to 12 of the letters A to Z, with only punctuation before or after. It may have apostrophes, each between two letters.",
  ),
  (Draft { ..maya, title: " " }, "The play needs a title."),
  (Draft { ..bears, title: bears.title + "!" }, "The title has 41 characters, and may have 40."),
  (titled(" "), "The script needs at least one word."),
  (titled(bears.script + " Oh!"), "The script has 61 words, and may have 60."),
  (titled("no\n".repeat(9)), "The script has 9 lines, and may have 8."),
  (titled("No{"!".repeat(499)}"), "The script has 501 characters, and may have 500."),
  (titled("Maya Oscar Molly Lolly Tessa Petra Sam"), "The play has 7 guests, and may have 6."),
]

test "the form names each broken limit and refused word, and stages nothing" {
  set_time_limit(120s)
  (written, fault) = broken[each(0..broken.size)]
  tab = open_tab("/")
  write(tab, written)
  expect faults(tab) == [fault]
  tab.click("Stage it")
  expect faults(tab) == [fault] and refusal(tab).size == 1 and tab.value("Script") == written.script
  tab.click("Close")
  expect own_plays(tab).is_empty() and trays(tab) == first_opening
}

test "typing in the form moves no letter and taps no puppet" {
  tab = open_tab("/")
  tab.click(each("Rehearse", "Perform", "Ad lib"))
  tab.press("f")
  before = tally(tab)
  write(tab, titled("x"))
  tab.type("Title", "2h4 131")
  tab.type("Script", "2h4 131 ")
  tab.press_in("hall", "2")
  tab.press_in("Close", "2")
  expect tab.value("Script") == "2h4 131 " and counts(tab) == ["2 words", "No guests"]
  tab.click("Close")
  expect trays(tab) == first_opening and tally(tab) == before
  expect tab.count(css(".tapped, .ledge .tap, .transcript")) == 0
}

test "a staged play opens in rehearsal, its hints win it, and Next play opens the playbill" {
  set_time_limit(120s)
  tab = open_tab("/")
  tab.click("Curtain up")
  stage(tab, maya)
  expect title(tab) == "For Maya"
    and tab.attribute(css("[data-scene]"), "data-scene") == some("hall")
  expect not mix_ups(tab).is_empty() and tally(tab)[1].starts_with("0 letters moved")
  win_by_hints(tab)
  expect review(tab)[0] == "A triumph! ★★★"
  tab.click("Next play")
  expect tab.texts(css(".own-plays .listing")) == ["For Maya ★★★"] and title(tab) == "For Maya"
  tab.click("Write a play")
  expect tab.value("Title") == "" and tab.value("Script") == ""
}

test "guests are mixed up like any word, and their rivals call them guests" {
  set_time_limit(120s)
  tab = open_tab("/")
  stage(tab, maya)
  deal_as(tab, alphabetical)
  expect tally(tab)[0] == "12 of 17 words right"
  expect mix_ups(tab) == ["MAZE", "ARE", "CAME", "BAD", "ORDER"]
  tab.click("MAYA, said as MAZE")
  expect rivals(tab) == ["MAZE #1555", "LAVA #1853", "MAYA guest"]
  deal_as(tab, "EFILMOQS GPRUWY DNZ BJKTX ACHV")
  expect tally(tab)[0] == "17 of 17 words right"
}

test "guests can be ad-libbed in their own play, and in no other" {
  set_time_limit(120s)
  tab = open_tab("/")
  stage(tab, molly)
  deal_as(tab, alphabetical)
  expect tally(tab)[0] == "4 of 6 words right" and mix_ups(tab) == ["MOLLY", "LET"]
  ad_lib(tab, "33335")
  expect bubble(tab) == ["MOLLY"]
  ad_lib(tab, "224434341354")
  expect bubble(tab) == ["HIPPOPOTAMUS"] and transcript(tab) == "MOLLY HIPPOPOTAMUS"

  choose_play(tab, 1)
  deal_as(tab, alphabetical)
  ad_lib(tab, "33335")
  expect bubble(tab) == ["mmf?"]
  tap_out(tab, "224434341")
  expect tab.count(css(".ledge .tap")) == 9
  tap_out(tab, "3")
  expect transcript(tab) == "mmf? mmf?"
}

test "the form says why the troupe refuses a script, until it's changed" {
  set_time_limit(120s)
  tab = open_tab("/")
  stage(tab, titled("No? So do go, ho!"))
  expect refusal(tab)
    == ["The troupe couldn’t find a way to say all of this", "Its best try got SO wrong."]
  tab.type("Script", "Something!")
  expect refusal(tab).is_empty()
  tab.click("Stage it")
  expect refusal(tab) == ["There’s nothing here to mix up. Add a few words."]
  tab.click("Close")
  expect own_plays(tab).is_empty() and trays(tab) == first_opening

  stage(tab, titled("No? So do go!"))
  stage(tab, titled("Maya Oscar Molly Lolly Tessa Petra Maya"))
  stage(tab, titled("Treasure!"))
  expect own_plays(tab).size == 3 and mix_ups(tab) == ["PRINCESS"]
}
