import test_tabs { css, open_tab }
import ../driver { Silence, bubble, give, rivals, trays }
import ../loudspeaker { Loudspeaker }

with test_tabs, Loudspeaker = Silence {}

test "the page opens on the first mix-up, with its rivals and its prop" {
  tab = open_tab("/")
  expect bubble(tab) == ["FROG", "instead of KING"] and tab.texts(css(".prop")) == ["🐸"]
  expect tab.texts(css(".rivals .tap")) == ["1", "2", "4", "2"]
  expect rivals(tab) == ["FROG #258", "KING #259"]
  expect tab.texts(css(".pair .tile")) == ["K", "F", "I", "R", "N", "O"]
}

test "choosing a word lists the rivals above it and below it" {
  tab = open_tab("/")
  tab.click("KISS, said as FISH")
  expect rivals(tab) == ["FISH #291", "KISS #519", "MISS #713"]
  expect tab.texts(css(".rivals .spoken")) == ["FISH #291"]
  expect tab.texts(css(".rivals .wanted")) == ["KISS #519"]
}

test "splitting a pair gives the king his crown back" {
  tab = open_tab("/")
  tab.click("Move F")
  tab.click("Fox, key 2")
  expect trays(tab) == "EKMT FGIRVZ HJPSY ANOUWX BCDLQ"
  expect bubble(tab) == ["KING"] and tab.texts(css(".prop")) == ["👑"]
  expect rivals(tab) == ["KING #259"] and tab.count(css(".pair")) == 0
}

test "once a word is mended, picking up a letter turns to the next mix-up" {
  tab = open_tab("/")
  give(tab, "F", 2)
  tab.click("Letter H")
  expect bubble(tab) == ["SOME", "instead of HOME"] and tab.count(css(".prop")) == 0
}

test "on a phone, the stage names the runners-up" {
  tab = open_tab("/")
  tab.resize(390, 760)
  expect tab.texts(css(".runners-up")) == ["Rivals: KING"]
  tab.click("RAN")
  expect tab.texts(css(".runners-up")) == ["Rivals: RUN, VAN, ROW and 5 more"]
  tab.click("ME")
  expect tab.texts(css(".runners-up")).is_empty()
}

test "the runners-up and the pairs' colors follow the letters as they move" {
  tab = open_tab("/")
  tab.resize(390, 760)
  give(tab, "K", 5)
  give(tab, "F", 5)
  tab.click(css(".script p:first-child .word:nth-child(2)"))
  expect tab.texts(css(".runners-up")) == ["Rivals: KING, DRAG, BRAG and 1 more"]
  expect tab.texts(css(".pair .of-frog")) == ["K", "F"]
}

test "if one puppet holds every letter, every word of four letters is a rival" {
  set_time_limit(120s)
  tab = open_tab("/")
  for letter in "GIRVZHJPSYANOUWXBCDLQ".chars { give(tab, "{letter}", 1) }
  tab.click("KISS, said as THAT")
  expect tab.count(css(".rivals li")) == 1017
}
