import test_tabs { BrowserTab, css, open_blank_tab }
import ../driver { Silence, address_of, choose_play, notices, title }
import ../loudspeaker { Loudspeaker }
import ../rules/helpers { molly }

with test_tabs, Loudspeaker = Silence {}

const lost_save = "Your saved letters and stars couldn’t be read, so every play starts afresh."
const bad_link = "That link doesn’t hold a play"

fn open_with_a_damaged_save(address: Str) -> BrowserTab {
  tab = open_blank_tab()
  tab.store(:local, "progress", "nonsense")
  tab.visit(address)
  tab
}

test "a damaged save and a bad link each get a banner, and dismissing either leaves the other" {
  tab = open_with_a_damaged_save("/#nonsense")
  expect notices(tab) == [lost_save, bad_link]
  (dismissed, left) = each((".banner:has(+ .banner)", bad_link), (".banner + .banner", lost_save))
  tab.click(css("{dismissed} button"))
  expect notices(tab) == [left]
}

test "choosing a play removes the banner about a link, and not the one about a damaged save" {
  tab = open_with_a_damaged_save("/#nonsense")
  choose_play(tab, 2)
  expect notices(tab) == [lost_save]
}

test "a link that opens doesn't hide a damaged save, and later news replaces all but that" {
  tab = open_with_a_damaged_save(address_of(molly))
  expect title(tab) == molly.title and notices(tab) == [lost_save]
  for address in ["/#nonsense", "/#rubbish"] { tab.visit(address) }
  expect notices(tab) == [lost_save, bad_link]
}
