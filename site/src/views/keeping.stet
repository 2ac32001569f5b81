// The buttons for the morning that the viewer has made.
import browser
import icons { Icon }
import widgets/dialog
import widgets/toasts
import ../player

var link_to_show: Text? = none

pub action copy_link() {
  overlap if running

  link = player.link()
  if await Clipboard.write(link) {
    toasts.show("Link copied.", kind: :success, duration: 3s)
  } else {
    @link_to_show = link
  }
}

// A button that was really disabled would lose the keyboard's focus as soon as it was pressed.
pub view Keeping() {
  <div class="keeping">
    <button on.click={copy_link()}><Icon name={icons.link}/>"Copy link"</button>
    <button aria-disabled={player.is_left_alone} on.click={player.leave_alone()}>
      <Icon name={icons.eraser}/>"Leave it alone"
    </button>
  </div>
  if @link_to_show is some(link) {
    <dialog.Dialog aria-label="The link" on.close={@link_to_show = none}>
      <label>
        "This browser won’t let the page copy. Here’s the link, to copy by hand."
        <textarea readonly autofocus value={link} on.mount={element.select()}></textarea>
      </label>
      <button type="button" on.click={@link_to_show = none}>"Close"</button>
    </dialog.Dialog>
  }
}
