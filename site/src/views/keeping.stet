// The buttons for the morning that the viewer has made.
import browser
import icons { Icon }
import widgets/dialog
import widgets/toasts
import ../navigation
import ../player
import ../rules/story

var link_to_show: Text? = none

pub action copy_link() {
  overlap if running

  link = navigation.link()
  if await Clipboard.write(link) {
    toasts.show("Link copied.", kind: :success, duration: 3s)
  } else {
    @link_to_show = link
  }
}

pub fn take_back() {
  taken = player.take_back() else return
  toasts.show(story.taken_back(taken), duration: 3s)
}

// A button that was really disabled would lose the keyboard's focus as soon as it was pressed.
pub view Keeping() {
  <div class="keeping">
    <button on.click={copy_link()}><Icon name={icons.link}/>"Copy link"</button>
    <button class="leave" aria-disabled={player.is_left_alone} on.click={navigation.leave_alone()}>
      <Icon name={icons.eraser}/>"Leave it alone"
    </button>
    <button
      class="undo"
      aria-label="Take it back"
      aria-disabled={player.is_left_alone}
      on.click={take_back()}
    >
      <Icon name={icons.undo_2}/><span>"Take it back"</span>
    </button>
  </div>
  if @link_to_show is some(link) {
    <dialog.Dialog aria-label="The link" on.close={@link_to_show = none}>
      <label>
        "This browser won’t let the page copy. Here’s the link, to copy by hand."
        <textarea readonly autofocus value={link} on.mount={element.select()}></textarea>
      </label>
      <button type="button" on.click={@link_to_show = none}>"Close"</button>
    </dialog.Dialog>
  }
}
