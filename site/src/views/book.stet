// The prompt book beside the stage, which has a page for each thing to do with a play.
import widgets/tabs
import ../rules/play { Play }
import ../rules/production { Mode }
import ../state/director
import ../state/playhouse
import ./improvise { Improvise }
import ./perform { Perform }
import ./rehearse { Rehearse }

pub view Book() {
  <h2 id="play-title">{playhouse.play.title}</h2>
  <tabs.Tabs
    id="modes"
    class="modes"
    aria-label="What to do"
    items={Mode.all}
    selected={director.mode}
    on.select={director.switch_to(value)}
  >
    view label(mode) { {mode.label} }
  </tabs.Tabs>
  <tabs.Panel id="modes" class="leaf">
    match director.mode {
      :rehearse => <Rehearse/>
      :perform => <Perform/>
      :ad_lib => <Improvise/>
    }
  </tabs.Panel>
}

const characters_per_row = 27

// A phone has room for one row of title, and two of the first line. This guesses how many more a
// player's own play needs.
pub fn extra_rows(play: Play) -> Int {
  first_line =
    play.script.cues.filter(cue => cue.line == 0).sum(cue => cue.printed().char_count() + 1)
  play.title.char_count() / characters_per_row + max(first_line / characters_per_row - 1, 0)
}
