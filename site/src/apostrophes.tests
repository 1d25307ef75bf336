// Words with apostrophes, from the form to the review.
import test_tabs { BrowserTab, css, open_tab }
import ./driver {
  Silence, ad_lib, address_of, alphabetical, bubble, choose_play, counts, deal_as, faults,
  first_opening, ledge, mix_ups, own_plays, puzzle, refusal, review, rivals, stage, tally, tap_out,
  title, transcript, trays, watch_performance, win_by_hints, write,
}
import ./loudspeaker { Loudspeaker }
import ./rules/draft { Draft }
import ./rules/helpers { birthday, late, teapot, titled }

with test_tabs, Loudspeaker = Silence {}

const late_answer = "EFLMQ GHIPRUY DOSWZ BCJKNVX AT"

// Each letter is drawn by itself, so the spaces in a line's text mean nothing.
fn lines(tab: BrowserTab) -> List<Text> {
  tab.texts(css(".script p")).map(line => line.replace(" ", ""))
}

test "I’M is one word and a guest, which is won by hints and has rivals like any other" {
  set_time_limit(120s)
  tab = open_tab("/")
  write(tab, teapot)
  expect counts(tab) == ["15 words", "Guests: I’M, TEAPOT, STOUT, HANDLE, SPOUT"]
  tab.click("Stage it")
  win_by_hints(tab)
  expect review(tab)[0] == "A triumph! ★★★"

  tab.click("Back to rehearsal")
  deal_as(tab, alphabetical)
  expect tally(tab)[0] == "10 of 15 words right"
  tab.click("I’M, said as IN")
  expect rivals(tab) == ["IN #7", "GO #55", "HO #1499", "I’M guest"]
  expect bubble(tab) == ["IN", "instead of I’M"]
}

test "words with apostrophes count among the six guests, whichever mark they have" {
  set_time_limit(120s)
  tab = open_tab("/")
  stage(tab, Draft { ..late, script: late.script + " Won't" })
  expect faults(tab) == ["The play has 7 guests, and may have 6."]
  tab.type("Script", late.script)
  expect counts(tab) == ["14 words", "Guests: DON’T, MAYA, DAD’S, CAN’T, YOU’RE, FORGET"]
  tab.click("Stage it")
  deal_as(tab, alphabetical)
  expect tally(tab)[0] == "7 of 14 words right"
  expect mix_ups(tab) == ["DOOR", "MAZE", "DEAR", "CAME", "CAMP", "TO", "DOOR"]
}

test "DON’T takes four taps, and keeps its apostrophe in the script, the board and the voice" {
  set_time_limit(120s)
  tab = open_tab("/")
  stage(tab, late)
  deal_as(tab, late_answer)
  expect tally(tab)[0] == "14 of 14 words right"
  expect lines(tab) == ["DON’TBELATE,MAYA!", "DAD’SCAKECAN’TWAIT.", "YOU’RETHEBEST,SODON’TFORGET."]

  tab.click("Curtain up")
  tap_out(tab, "334")
  expect ledge(tab) == "D3 O3 N4 ’ T5" and tab.count(css(".cue-letter")) == 4
  expect tab.texts(css(".cue-letter.next")) == ["T5"] and bubble(tab).is_empty()
  tap_out(tab, "5")
  expect bubble(tab) == ["DON’T"] and ledge(tab) == "B4 E1"
  expect Loudspeaker.speak.calls.map(call => call.args.text) == ["don’t"]
  tab.click("Undo")
  expect tally(tab)[0] == "0 of 14 words spoken" and tab.texts(css(".cue-letter.next")) == ["D3"]
}

test "the form says why a word can't be told from one with the same letters" {
  tab = open_tab("/")
  stage(tab, titled("It's Dad's day, for all dads. Its fun!"))
  expect refusal(tab) == [
    "The troupe couldn’t find a way to say all of this",
    "Its best try got DADS, ITS wrong.",
    "DADS has the same letters as DAD’S, so the troupe would always say DAD’S.",
    "ITS has the same letters as IT’S, so the troupe would always say IT’S.",
  ]
  tab.click("Close")
  expect own_plays(tab).is_empty() and trays(tab) == first_opening
}

test "swapping the apostrophes opens the play as it was left, and its link gives the same puzzle" {
  set_time_limit(120s)
  tab = open_tab("/")
  stage(tab, late)
  sent = puzzle(tab)
  deal_as(tab, late_answer)
  straight = Draft { ..late, script: late.script.replace("’", "'") }
  stage(tab, straight)
  expect trays(tab) == late_answer and own_plays(tab) == ["A Trifle ☆☆☆"]
  tab.reload()
  expect trays(tab) == late_answer

  friend = open_tab(address_of(each(late, straight)), browser: "friend")
  expect puzzle(friend) == sent
}

test "red ink, advice, an ad lib and the review all spell a word with its apostrophe" {
  set_time_limit(120s)
  tab = open_tab("/")
  stage(tab, titled("Molly's dog ate Lolly's hat."))
  deal_as(tab, alphabetical)
  expect tally(tab)[0] == "2 of 5 words right" and mix_ups(tab) == ["ARE", "MOLLY’S", "HER"]
  tab.click("LOLLY’S, said as MOLLY’S")
  expect tab.texts(css(".advice > span"))
    == ["To tell LOLLY’S from MOLLY’S, split up one pair:", "L M"]

  tab.click("Ad lib")
  tap_out(tab, "333354")
  tab.press("space")
  expect bubble(tab) == ["MOLLY’S"] and transcript(tab) == "MOLLY’S"

  stage(tab, titled("Molly's Lolly's"))
  deal_as(tab, alphabetical)
  watch_performance(tab)
  expect review(tab)[1].ends_with("We were promised LOLLY’S, and got MOLLY’S.")
}

test "the form takes twelve letters with apostrophes, and names the words that it still refuses" {
  tab = open_tab("/")
  stage(tab, titled("Zoë's well-known hippopotamus's don''t can't"))
  expect faults(tab) == [
    "The troupe can’t say “Zoë's”, “well-known”, “hippopotamus's”, “don''t”. A word is 1 to 12 of the letters A to Z, with only punctuation before or after. It may have apostrophes, each between two letters.",
  ]
  tab.type("Script", "'Tis the dogs' dinner.")
  expect counts(tab) == ["4 words", "Guests: TIS"]
  tab.type("Script", "Grandmother's rock'n'roll band won't play.")
  expect counts(tab) == ["5 words", "Guests: GRANDMOTHER’S, ROCK’N’ROLL, WON’T"]
  tab.click("Stage it")
  expect title(tab) == "A Trifle"
}

test "IT’S, LET’S and I’LL take the places of listed words, and aren't guests" {
  set_time_limit(120s)
  tab = open_tab("/")
  write(tab, birthday)
  expect counts(tab) == ["11 words", "Guests: BIRTHDAY, MAYA"]
  tab.click("Stage it")
  expect trays(tab) == "BDFKW IMRSV CHUXZ ELNQY AGJOPT" and mix_ups(tab) == ["SONG", "YEAR", "SEE"]
  expect tally(tab) == ["8 of 11 words right", "0 letters moved, par 4"]
  sent = puzzle(tab)
  win_by_hints(tab)
  expect review(tab)[0] == "A triumph! ★★★"
  expect Loudspeaker.speak.calls.map(call => call.args.text).join(" ")
    == "it’s your birthday maya let’s have cake i’ll see you soon"

  tab.click("Back to rehearsal")
  deal_as(tab, alphabetical)
  expect tally(tab)[0] == "7 of 11 words right" and mix_ups(tab) == ["MAZE", "LAST", "CAME", "TOOK"]
  tab.click("I’LL")
  expect rivals(tab) == ["I’LL #696", "INK #896", "INN #1079"]
  tab.click("LET’S, said as LAST")
  expect rivals(tab).size == 9 and rivals(tab)[4] == "LET’S #829"

  friend = open_tab(address_of(birthday), browser: "friend")
  expect puzzle(friend) == sent
}

test "an ad lib says IT’S in its own play, and ITS in any other" {
  set_time_limit(120s)
  tab = open_tab("/")
  stage(tab, birthday)
  deal_as(tab, alphabetical)
  ad_lib(tab, "244 233")
  expect transcript(tab) == "IT’S I’LL"
  choose_play(tab, 1)
  deal_as(tab, alphabetical)
  ad_lib(tab, "244 233")
  expect transcript(tab) == "ITS ILL"
}

test "a word that takes a listed word's place isn't one of the six guests" {
  set_time_limit(120s)
  tab = open_tab("/")
  write(tab, titled(late.script + "\nIt's at six."))
  expect counts(tab) == ["17 words", "Guests: DON’T, MAYA, DAD’S, CAN’T, YOU’RE, FORGET"]
  tab.click("Stage it")
  deal_as(tab, alphabetical)
  expect tally(tab)[0] == "9 of 17 words right"

  for (script, guests) in [
    ("We're so proud of you", "No guests"),
    ("All the king's horses and all the king's men", "Guests: HORSES"),
  ] {
    write(tab, titled(script))
    expect counts(tab)[1] == guests
    tab.click("Stage it")
  }

  expect own_plays(tab).size == 3
}

test "a script with two spellings of the same letters is refused, and both are named" {
  set_time_limit(120s)
  (script, higher, lower) =
    each(("It's lost its hat.", "IT’S", "ITS"), ("Dad's hat fits all dads.", "DAD’S", "DADS"))
  tab = open_tab("/")
  stage(tab, titled(script))
  expect refusal(tab)[2..]
    == ["{lower} has the same letters as {higher}, so the troupe would always say {higher}."]
}

test "a script that has two spellings, and would also need six puppets, is refused for both" {
  set_time_limit(120s)
  tab = open_tab("/")
  stage(tab, titled("It's lost its hat. No? So do go, ho!"))
  expect refusal(tab) == [
    "The troupe couldn’t find a way to say all of this",
    "Its best try got ITS, DO wrong.",
    "ITS has the same letters as IT’S, so the troupe would always say IT’S.",
  ]
}

test "WE’RE outranks a word as WERE would, and the advice goes by its letters" {
  set_time_limit(120s)
  tab = open_tab("/")
  stage(tab, titled("We're in the yard."))
  deal_as(tab, alphabetical)
  expect tally(tab)[0] == "3 of 4 words right" and mix_ups(tab) == ["WE’RE"]
  tab.click("YARD, said as WE’RE")
  expect rivals(tab) == ["WE’RE #39", "YARD #638", "VASE #1571", "VERB #1973", "WARD #1976"]
  expect tab.texts(css(".advice > span"))
    == ["To tell YARD from WE’RE, split up one pair:", "Y W", "A E", "D E"]
}

test "KINGS lowers the crown, and KING’S doesn't" {
  set_time_limit(120s)
  tab = open_tab("/")
  stage(tab, titled("All the king's men"))
  deal_as(tab, alphabetical)
  ad_lib(tab, "32324")
  expect transcript(tab) == "KING’S" and tab.count(css(".prop")) == 0
  expect rivals(tab) == ["KING’S #1476", "LIMIT #2129"]
  choose_play(tab, 1)
  deal_as(tab, alphabetical)
  ad_lib(tab, "32324")
  expect transcript(tab) == "KINGS" and tab.texts(css(".prop")) == ["👑"]
}
