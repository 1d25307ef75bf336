// The prompt book beside the stage, which has a page for each thing to do with a play.
import widgets/tabs
import ../rules/play { Play }
import ../rules/production { Mode }
import ../state/director
import ../state/playhouse
import ./improvise { Improvise }
import ./perform { Perform }
import ./rehearse { Rehearse }

pub view Book() {
  <h2 id="play-title">{playhouse.play.title}</h2>
  <tabs.Tabs
    id="modes"
    class="modes"
    aria-label="What to do"
    items={Mode.all}
    selected={director.mode}
    on.select={director.switch_to(value)}
  >
    view label(mode) { {mode.label} }
  </tabs.Tabs>
  <tabs.Panel id="modes" class="leaf">
    match director.mode {
      :rehearse => <Rehearse/>
      :perform => <Perform/>
      :ad_lib => <Improvise/>
    }
  </tabs.Panel>
}

const title_characters_per_row = 27
const characters_per_row = 22

// The narrowest phone has room for one row of title, and two of the first line. This guesses how
// many more a player's own play needs.
pub fn extra_rows(play: Play) -> Int {
  first_line = play.script.cues.filter(cue => cue.line == 0).map(cue => cue.printed())
  play.title.char_count() / title_characters_per_row + max(rows_for(first_line) - 2, 0)
}

fn rows_for(words: [Text]) -> Int {
  var rows = 1, filled = 0
  for word in words {
    if filled > 0 and filled + word.char_count() > characters_per_row {
      rows += 1
      filled = 0
    }

    filled += word.char_count() + 1
  }

  rows
}
