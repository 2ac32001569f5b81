// Times the frames, to learn how finely this device can paint the model.
import ../../drawing/sharpness { FrameCost, Sharpness }
import ../../player

pub var sharpness = Sharpness()
var last_frame: F64? = none

// A browser paints after the page's own work, so only the next frame tells what that cost.
pub fn wait_for_frame(has_camera_moved: Bool) {
  frame = await Window.next_frame()
  if @last_frame is some(last) and player.is_moving {
    @sharpness.adapt(FrameCost { ms: frame - last, has_camera_moved })
  }

  @last_frame = frame
}
