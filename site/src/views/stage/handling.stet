// The pointer and the arrow keys, which turn the model and sprinkle its teeth.
import extra/gestures
import ../../drawing/space { pixel }
import ../../model/viewpoint { Orbit }
import ../../player
import ../../rules/teeth { Tooth }
import ./grid { Grid }

pub var orbit = Orbit {}
pub var is_over_tooth = false
var pointers = gestures.Pointers()

fn tooth_under(event: PointerEvent) -> Tooth? {
  camera = Grid.for_pointer(event).camera(player.now, @orbit)
  viewpoint.tooth_at(player.now, camera, pixel(event.x, event.y))
}

pub fn press_pointer(event: PointerEvent) {
  if event.button == 0 { @pointers.press(event) }
}

pub fn move_pointer(event: PointerEvent) {
  if @pointers.move(event) is some(motion) { @orbit = @orbit.dragged(motion.dx, motion.dy) }
  @is_over_tooth = tooth_under(event) is not none
}

pub fn lift_pointer(event: PointerEvent) {
  was_tap = @pointers.lift(event)
  if was_tap and tooth_under(event) is some(tooth) { player.tempt(tooth) }
}

pub fn cancel_pointer(event: PointerEvent) { @pointers.cancel(event) }

// An arrow key counts as a drag across a tenth of this square, whatever the window's size.
pub fn press_key(event: KeyEvent) {
  motion = gestures.key(event, 400.0, 400.0) else return
  event.prevent_default()
  @orbit = @orbit.dragged(motion.dx, motion.dy)
}
