// How finely the model is painted. A device that can't keep up gets fewer pixels, since a touch is
// only seen if its step has a frame.

// A step lasts at least 172 ms, so frames that are this slow are close to missing one.
const slow_ms = 120.0

// So many quick frames in a row show that a device has time to spare.
const frames_remembered = 8

// How long the screen took over a frame. One in which the camera moved costs the most.
pub data FrameCost { ms: F64, has_camera_moved: Bool }

type Halvings = Int where 0 <= it <= 2

// `recent` only has frames that were painted at this sharpness.
pub type Sharpness { halvings: Halvings = 0, recent: List<FrameCost> = [] }

pub fn Sharpness.new() -> Sharpness { Sharpness {} }

// The model's pixels for each of the screen's, across and down. A screen of under double density
// can only spare one halving.
pub fn Sharpness.share(self, screen_density: F64) -> F64 {
  if @halvings == 0 { return 1.0 }
  if @halvings == 1 or screen_density < 2.0 { 0.5 } else { 0.25 }
}

pub fn Sharpness.adapt(edit self, frame: FrameCost) {
  @recent.push(frame)
  if @recent.size > frames_remembered { _ = @recent.remove(0) }

  // Any device has a slow frame now and then, as after a skip.
  is_behind = @recent[max(0, @recent.size - 3)..].count(it => it.ms > slow_ms) >= 2

  // Twice as sharp is four times the pixels.
  is_ahead = @recent.count(it => it.has_camera_moved and 4.0 * it.ms < slow_ms) == frames_remembered
  if is_behind and @halvings < 2 { self = Sharpness { halvings: @halvings + 1 } }
  if is_ahead and @halvings > 0 { self = Sharpness { halvings: @halvings - 1 } }
}
