// What a small screen shows without scrolling.
import test_tabs { BoundingBox, BrowserTab, css, open_tab }
import ./driver { Silence }
import ./loudspeaker { Loudspeaker }

with test_tabs, Loudspeaker = Silence {}

fn is_within(inner: BoundingBox, outer: BoundingBox) -> Bool {
  outer.x <= inner.x
    and inner.x + inner.width <= outer.x + outer.width
    and outer.y <= inner.y
    and inner.y + inner.height <= outer.y + outer.height
}

data Phone { tab: BrowserTab, window: BoundingBox }

fn Phone.new(tab: BrowserTab, width: Int, height: Int) -> Phone {
  tab.resize(width, height)
  Phone { tab, window: BoundingBox { x: 0.0, y: 0.0, width: F64(width), height: F64(height) } }
}

const regions: List<Text> = ["header", ".stage", ".book", ".ledge", ".trays"]

// Whether each of the parts is wholly in the window and its own region, and clear of the others.
// The book may run on behind the keys, where it covers nothing.
fn Phone.shows(self, region: Str, parts: Str) -> Bool {
  own = @tab.bounding_box(css(region))
  others = @tab.bounding_boxes(css(regions.filter(it => it != region and it != ".book").join(", ")))
  @tab.bounding_boxes(css(parts)).all(
    part => is_within(part, @window)
      and is_within(part, own)
      and not others.any(other => part.overlaps(other))
  )
}

test "held sideways, a phone opens on the keys and the letters" {
  set_time_limit(120s)
  expect Phone(open_tab("/"), 844, 390).shows(".trays", ".key, .tray .tile")
}

test "held upright, a phone opens on the script's first line" {
  set_time_limit(120s)
  expect Phone(open_tab("/"), 375, 600).shows(".book", ".script p:first-child")
}

test "a tall phone opens on Curtain up" {
  set_time_limit(120s)
  expect Phone(open_tab("/"), 390, 800).shows(".book", ".buttons > *")
}
