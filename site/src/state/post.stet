// Sending a play as a link, and opening one that has been sent.
import browser
import router
import ../rules/draft { Draft }
import ../rules/link
import ./foyer
import ./manager

pub fn link_to(draft: Draft) -> Text { "{window.origin}/#{link.pack(draft)}" }

task open_link {
  restart on router.fragment()

  fragment = router.fragment()
  if fragment.is_empty() { return }

  is_staged = link.unpack(fragment) is some(draft) and manager.premiere(draft) is none
  if not is_staged { foyer.tell(:bad_link) }

  // Otherwise a reload would open the link again.
  router.replace("/")
}
