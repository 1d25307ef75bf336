import test_tabs { BrowserTab, open_blank_tab, open_tab }
import ../driver {
  Silence, act_on, address_of, alphabetical, choose_own_play, choose_play, deal_as, notices,
  own_plays, puzzle, stage, title, trays, win_by_hints, write,
}
import ../loudspeaker { Loudspeaker }
import ../rules/helpers { maya, molly, titled }

with test_tabs, Loudspeaker = Silence {}

// A test's tab takes an address without its origin. test/sending.mjs opens a whole link.
fn copied_link(tab: BrowserTab) -> Text {
  whole = tab.copied() else panic("nothing was copied")
  "/" + whole.split('/').list()[3..].join("/")
}

fn all_saved(tab: BrowserTab) -> List<(Text, Text?)> {
  tab.stored_keys(:local).map(key => (key, tab.stored(:local, key)))
}

test "a link gives a friend the puzzle, without the sender's moves or stars" {
  set_time_limit(120s)
  sender = open_tab("/")
  stage(sender, maya)
  sent = puzzle(sender)
  win_by_hints(sender)
  act_on(sender, 1, "Copy link")
  expect sender.is_visible("Copied")

  friend = open_tab(copied_link(sender), browser: "friend")
  expect puzzle(friend) == sent and own_plays(friend) == ["For Maya ☆☆☆"]
  deal_as(friend, alphabetical)
  friend.visit(copied_link(sender))
  expect trays(friend) == alphabetical and own_plays(friend) == ["For Maya ☆☆☆"]
  choose_play(friend, 2)
  friend.reload()
  expect title(friend) == "The Owl in Love" and notices(friend).is_empty()
}

test "a link that's cut short, or whose play would be refused, changes nothing" {
  whole = address_of(maya)
  tab = open_tab("/")
  choose_play(tab, 2)
  before = all_saved(tab)
  tab.visit(
    each(
      whole[..whole.size - 5],
      "/#%ff%",
      address_of(Draft { ..maya, title: "" }),
      address_of(titled("No? So do go, ho!")),
      address_of(titled("Something!")),
      address_of(titled("Well, we'll see")),
    )
  )
  expect notices(tab) == ["That link doesn’t hold a play"]
  expect title(tab) == "The Owl in Love" and all_saved(tab) == before
  tab.click("Dismiss")
  expect notices(tab).is_empty()
}

test "a link leaves the draft alone, even if it's of the same play" {
  tab = open_tab("/")
  write(tab, molly)
  tab.visit(address_of(each(maya, molly)))
  expect own_plays(tab).size == 1
  tab.click("Playbill")
  tab.click("Write a play")
  expect tab.value("Script") == molly.script
}

test "a play that can't be saved still opens, and the page says to keep its link" {
  set_time_limit(120s)
  tab = open_blank_tab()
  tab.set_storage_full(true)
  if each(false, true) {
    tab.visit(address_of(molly))
  } else {
    tab.visit("/")
    stage(tab, molly)
  }

  expect notices(tab) == ["This browser couldn’t save your play, so keep its link."]
  tab.click("Copy link")
  expect puzzle(open_tab(copied_link(tab), browser: "friend")) == puzzle(tab)
  choose_play(tab, 2)
  expect notices(tab).is_empty()
  choose_own_play(tab, 1)
  expect title(tab) == molly.title and notices(tab).size == 1

  tab.set_storage_full(false)
  stage(tab, molly)
  expect notices(tab).is_empty()
  tab.reload()
  expect title(tab) == molly.title and own_plays(tab).size == 1
}
