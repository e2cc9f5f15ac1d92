// The button that copies a link to a made morning or to a position.
import browser
import icons { Icon }

data Copying { link: Href, was_copied: Bool }

// The link of whichever button was pressed last, since the clipboard only holds one.
var latest: Href? = none

// Without a link, the button is disabled.
pub view CopyLink(link: Href?, label: Str = "Copy link") {
  var copying: Copying? = none

  // What became of an earlier link says nothing about this one.
  live outcome = if @copying?.link == link and @latest == link { @copying } else { none }

  action copy_link(path: Href) {
    restart if running

    @copying = none
    @latest = path
    @copying = Copying { link: path, was_copied: await Clipboard.write(window.origin + Str(path)) }
  }

  // Undo may bring the same link back, and its field mustn't then take the focus again.
  task forget {
    restart on link

    copy_link.stop()
    @copying = none
  }

  <button disabled={link is none} on.click={if link is some(path) { copy_link(path) }}>
    <Icon name={icons.link}/>{label}
  </button>
  <span class="copied" role="status">
    if @outcome?.was_copied == true { "Copied" }
  </span>
  if @outcome is some(failed) and not failed.was_copied {
    <label class="by-hand">
      "This browser wouldn't copy the link, so here it is"
      // The shortcuts don't count a field that's only read as one that's typed in.
      <input
        readonly
        autofocus
        value={window.origin + Str(failed.link)}
        on.keydown={event.stop_propagation()}
      />
    </label>
  }
}
