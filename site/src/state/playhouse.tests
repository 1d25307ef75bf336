import test_tabs { open_tab }
import ../driver { Silence, give, mend_first_play, trays, watch_performance }
import ../loudspeaker { Loudspeaker }

with test_tabs, Loudspeaker = Silence {}

test "a performance in an older tab doesn't erase the letters that another tab dealt" {
  (older, newer) = (open_tab("/"), open_tab("/"))
  mend_first_play(newer)
  watch_performance(older)
  newer.reload()
  expect trays(newer) == "EKMT FGIRVZ JPSY AHNOUWX BCDLQ"
}

test "a move in an older tab moves only that letter" {
  (older, newer) = (open_tab("/"), open_tab("/"))
  mend_first_play(newer)
  give(older, "Q", 1)
  newer.reload()
  expect trays(newer) == "EKMQT FGIRVZ JPSY AHNOUWX BCDL"
}
