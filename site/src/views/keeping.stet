// The buttons for the morning that the viewer has made.
import icons { Icon }
import ../player

// A button that was really disabled would lose the keyboard's focus as soon as it was pressed.
pub view Keeping() {
  <div class="keeping">
    <button aria-disabled={player.is_left_alone} on.click={player.leave_alone()}>
      <Icon name={icons.eraser}/>"Leave it alone"
    </button>
  </div>
}
