import test_tabs { css }
import ../driver { Silence, address_of, choose_play, notices, open_on, title }
import ../loudspeaker { Loudspeaker }
import ../rules/helpers { molly }

with test_tabs, Loudspeaker = Silence {}

const lost_save = "Your saved letters and stars couldn’t be read, so every play starts afresh."
const bad_link = "That link doesn’t hold a play"

test "a damaged save and a bad link each get a banner, and dismissing either leaves the other" {
  tab = open_on(:mouse, address: "/#nonsense", save: "nonsense")
  expect notices(tab) == [lost_save, bad_link]
  (dismissed, left) = each((".banner:has(+ .banner)", bad_link), (".banner + .banner", lost_save))
  tab.click(css("{dismissed} button"))
  expect notices(tab) == [left]
}

test "choosing a play removes the banner about a link, and not the one about a damaged save" {
  tab = open_on(:mouse, address: "/#nonsense", save: "nonsense")
  choose_play(tab, 2)
  expect notices(tab) == [lost_save]
}

test "a link that opens doesn't hide a damaged save, and later news replaces all but that" {
  tab = open_on(:mouse, address: address_of(molly), save: "nonsense")
  expect title(tab) == molly.title and notices(tab) == [lost_save]
  for address in ["/#nonsense", "/#rubbish"] { tab.visit(address) }
  expect notices(tab) == [lost_save, bad_link]
}
