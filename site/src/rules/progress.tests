import ./helpers { bewitched, in_order }

test "new letters replace the old ones, even when they earn fewer stars" {
  var progress = Progress {}
  progress.record(:numbered(9), Entry { title: "Nine", division: in_order(), best: 3 }, in_order())
  progress.record(:numbered(2), Entry { title: "Two", division: in_order(), best: 1 }, in_order())
  progress.record(:numbered(9), Entry { title: "Nine", division: bewitched() }, in_order())
  expect progress.plays.get(9) == some(Entry { title: "Nine", division: bewitched(), best: 3 })
  expect progress.playbill().map(listing => "{listing.number}:{listing.best}").join(" ")
    == "1:0 2:1 3:0 4:0 5:0 6:0 7:0 9:3"
  expect progress.unseen_play() == 8
}

test "any progress reads back as it was saved" (progress: Progress) {
  expect json.try_decode<Progress>(json.encode(progress)) == some(progress)
}

test "a save is refused if a letter has no puppet, or a play has too many stars" {
  var progress = Progress {}
  progress.record(:numbered(1), Entry { title: "One", division: bewitched(), best: 3 }, bewitched())
  (sound, damaged) = each(
    (`"frog",`, ""),
    (`"frog",`, `"frog","frog",`),
    (`"frog"`, `"toad"`),
    (`"best":3`, `"best":4`),
  )
  expect json.try_decode<Progress>(json.encode(progress).replace(sound, damaged)) is none
}

test "the player's own plays are recorded beside the numbered ones" {
  var progress = Progress {}
  progress.record(:own("2"), Entry { title: "Mine", division: in_order(), best: 3 }, in_order())
  expect progress.last_on() == :own("2") and progress.playbill().size == 7
  progress.record(:numbered(2), Entry { title: "Two", division: bewitched() }, bewitched())
  expect progress.last_on() == :numbered(2)
  expect progress.best(:own("2")) == 3 and progress.best(:numbered(2)) == 0
}
