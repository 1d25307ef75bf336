import ./helpers { written_plays }

fn tap_king(edit production: Production) {
  for puppet in production.division.fingering("KING") { _ = production.tap(puppet) }
}

test "a tap goes only to the mode that's on" {
  play = written_plays()[0]
  var production = Production(play, play.opening)
  (mode, runs) = each((Mode.rehearse, (0, 0)), (Mode.perform, (1, 0)), (Mode.ad_lib, (0, 1)))
  production.begin(mode)
  _ = production.tap(:owl)
  _ = production.tap(:fox)
  production.take_back()
  expect (production.performance.run.size, production.ad_lib.run.size) == runs
}

test "the troupe speaks by the letters that were dealt last" {
  play = written_plays()[0]
  var production = Production(play, play.opening)
  production.begin(:ad_lib)
  tap_king(edit production)
  expect production.end_word()?.word == some("FROG")
  production.begin(:rehearse)
  production.deal(play.script.known)
  production.begin(:ad_lib)
  tap_king(edit production)
  expect production.end_word()?.word == some("KING") and production.ad_lib.spoken.size == 1
}
