import test_tabs { css, open_tab }
import ../driver {
  Silence, choose_play, first_opening, give, ledge, mend_first_play, mix_ups, review, tally, trays,
  watch_performance,
}
import ../loudspeaker { Loudspeaker }

with test_tabs, Loudspeaker = Silence {}

test "the first play opens with its mix-ups written in" {
  tab = open_tab("/")
  expect trays(tab) == first_opening
  expect mix_ups(tab) == ["FROG", "FISH", "FROG", "SOME"]
  expect tally(tab) == ["9 of 13 words right", "0 letters moved, par 2"]
}

test "each letter of the script is underlined in its puppet's color" {
  tab = open_tab("/")
  expect tab.texts(css(".script p:first-child .of-fox")) == ["I", "G", "R", "G"]
  give(tab, "K", 2)
  expect tab.texts(css(".script p:first-child .of-fox")) == ["K", "I", "G", "R", "G"]
}

test "two moves mend the first play" {
  tab = open_tab("/")
  give(tab, "F", 2)
  expect ledge(tab) == "Fox takes F. That mends KING, KISS."
  give(tab, "H", 4)
  expect trays(tab) == "EKMT FGIRVZ JPSY AHNOUWX BCDLQ"
  expect mix_ups(tab).is_empty() and tab.is_disabled("Hint")
  expect tally(tab) == ["13 of 13 words right", "2 letters moved, par 2"]
}

test "a held letter is marked in the script, and each move is forecast truly" {
  tab = open_tab("/")
  tab.click("Letter I")
  expect tab.texts(css(".script .held")) == ["I", "I", "I", "I", "I"]
  expect tab.texts(css(".forecast")) == ["+2 −1", "+2 −1", "+0 −1", "+2 −0"]
  tab.click("Owl, key 4")
  expect ledge(tab) == "Owl takes I. That spoils IT."
  tab.click("Undo")
  give(tab, "I", 1)
  expect ledge(tab) == "Mouse takes I. That mends KING, but spoils ME."
}

test "a letter that's put back, or given to its own puppet, is no move" {
  tab = open_tab("/")
  tab.click("Letter K")
  tab.click("Letter K")
  tab.click("Fox, key 2")
  expect ledge(tab).starts_with("Pick up a letter first")
  give(tab, "K", 1)
  expect trays(tab) == first_opening and tab.is_disabled("Undo")
}

test "a letter counts as moved once, and not at all when it's home again" {
  tab = open_tab("/")
  give(tab, "Q", 1)
  give(tab, "Q", 2)
  expect tally(tab)[1] == "1 letter moved, par 2"
  give(tab, "Q", 5)
  expect tally(tab)[1] == "0 letters moved, par 2"
}

test "Undo takes back a move, and a Start over too" {
  tab = open_tab("/")
  give(tab, "K", 5)
  tab.click("Start over")
  expect trays(tab) == first_opening
  tab.click("Undo")
  expect trays(tab) == "EFMT GIRVZ HJPSY ANOUWX BCDKLQ"
  tab.click("Undo")
  expect trays(tab) == first_opening and tab.is_disabled("Undo")
}

test "a hint picks a letter up, and leaves the move to the player" {
  tab = open_tab("/")
  tab.click("Hint")
  expect ledge(tab) == "Psst! In the prompter’s answer, Fox has the F."
    and trays(tab) == first_opening
  tab.click("Fox, key 2")
  expect mix_ups(tab) == ["SOME"]
}

test "a hint that's asked for twice is still in hand, with forecasts from the letters as they are" {
  tab = open_tab("/")
  give(tab, "F", 2)
  tab.click("Hint")
  tab.click("Hint")
  expect tab.texts(css(".key.hinted .forecast")) == ["+1 −0"]
  tab.click("Owl, key 4")
  expect tally(tab)[0] == "13 of 13 words right"
}

test "with every word right but over par, a hint leads back to par" {
  tab = open_tab("/")
  give(tab, "Q", 1)
  mend_first_play(tab)
  expect tally(tab) == ["13 of 13 words right", "3 letters moved, par 2"]
  expect ledge(tab)
    == "Owl takes H. Every word is right, but you’re over par. Perform for two stars, or try for three."
  tab.click("Hint")
  expect ledge(tab) == "Psst! In the prompter’s answer, Frog has the Q."
  tab.click("Frog, key 5")
  expect tally(tab) == ["13 of 13 words right", "2 letters moved, par 2"]
  expect ledge(tab) == "Frog takes Q. Now every word is right. It’s time to perform!"
  expect tab.is_disabled("Hint")
}

test "with no news, the board says whether a mended play is over par" {
  tab = open_tab("/")
  mend_first_play(tab)
  give(tab, "Q", 1)
  tab.press("z")
  expect ledge(tab).starts_with("Who gets the Z?")
  tab.press("escape")
  expect ledge(tab)
    == "Every word is right, but you’re over par. Perform for two stars, or try for three."
  tab.click("Undo")
  expect ledge(tab) == "Every word comes out right. It’s time to perform!"
}

test "hints may spoil words on the way to par" {
  tab = open_tab("/")
  choose_play(tab, 3)
  for (letter, key) in [("E", 2), ("C", 1), ("N", 3), ("B", 2)] { give(tab, letter, key) }
  expect tally(tab) == ["22 of 22 words right", "4 letters moved, par 3"]
  hints = [
    ("B", "Mouse", 21), ("N", "Owl", 20), ("C", "Owl", 18), ("T", "King", 19), ("E", "Owl", 22),
  ]
  for (letter, puppet, right) in hints {
    tab.click("Hint")
    expect ledge(tab) == "Psst! In the prompter’s answer, {puppet} has the {letter}."
    tab.click(css(".key.hinted"))
    expect tally(tab)[0] == "{right} of 22 words right"
  }

  expect tally(tab)[1] == "3 letters moved, par 3" and tab.is_disabled("Hint")
  watch_performance(tab)
  expect review(tab)[0] == "A triumph! ★★★"
}

test "there's no hint for an answer of the player's own that's within par" {
  tab = open_tab("/")
  give(tab, "K", 3)
  give(tab, "S", 4)
  expect tally(tab) == ["13 of 13 words right", "2 letters moved, par 2"]
  expect tab.is_disabled("Hint")
}
