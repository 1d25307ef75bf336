// The prompt book beside the stage, which has a page for each thing to do with a play.
import widgets/tabs
import ../rules/production { Mode }
import ../state/director
import ../state/playhouse
import ./improvise { Improvise }
import ./perform { Perform }
import ./rehearse { Rehearse }

pub view Book() {
  <h2 id="play-title">{playhouse.play.title}</h2>
  <tabs.Tabs
    id="modes"
    class="modes"
    aria-label="What to do"
    items={Mode.all}
    selected={director.mode}
    on.select={director.switch_to(value)}
  >
    view label(mode) { {mode.label} }
  </tabs.Tabs>
  <tabs.Panel id="modes" class="leaf">
    match director.mode {
      :rehearse => <Rehearse/>
      :perform => <Perform/>
      :ad_lib => <Improvise/>
    }
  </tabs.Panel>
}
