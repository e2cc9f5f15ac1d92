// The button that copies a made morning's link.
import browser
import icons { Icon }

data Attempt { link: Href, was_copied: Bool }

// Without a link, the button is disabled.
pub view CopyLink(link: Href?) {
  var attempt: Attempt? = none

  // What became of an earlier link says nothing about this one.
  live outcome = if @attempt?.link == link { @attempt } else { none }

  action copy_link(path: Href) {
    restart if running

    @attempt = none
    @attempt = Attempt { link: path, was_copied: await Clipboard.write(window.origin + Str(path)) }
  }

  <button disabled={link is none} on.click={if link is some(path) { copy_link(path) }}>
    <Icon name={icons.link}/>"Copy link"
  </button>
  <span class="copied" role="status">
    if @outcome?.was_copied == true { "Copied" }
  </span>
  if @outcome is some(failed) and not failed.was_copied {
    <label class="by-hand">
      "This browser wouldn't copy the link, so here it is"
      // The shortcuts don't count a field that's only read as one that's typed in.
      <input
        readonly
        autofocus
        value={window.origin + Str(failed.link)}
        on.keydown={event.stop_propagation()}
      />
    </label>
  }
}
