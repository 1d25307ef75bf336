// A button that copies a play's link, or shows it if the browser won't.
import browser
import icons { Icon }
import ../rules/draft { Draft }
import ../state/post

pub view CopyLink(draft: Draft) {
  var is_copied = false
  var uncopied: Text? = none

  action copy_link() {
    restart if running

    link = post.link_to(draft)
    @is_copied = await Clipboard.write(link)
    @uncopied = if @is_copied { none } else { link }
    await sleep(3s)
    @is_copied = false
  }

  <button class="ghost small" aria-live="polite" on.click={copy_link()}>
    if @is_copied {
      <Icon name={icons.check}/>"Copied"
    } else {
      <Icon name={icons.link}/>"Copy link"
    }
  </button>
  if @uncopied is some(link) {
    <label class="uncopied">
      <small>"This browser wouldn’t copy the link, so here it is."</small>
      <input aria-label="Link" readonly autofocus value={link} on.focus={select_focused_field()}/>
    </label>
  }
}

fn select_focused_field() {
  if document.active_element?.as<browser.HTMLInputElement>() is some(field) { field.select() }
}
