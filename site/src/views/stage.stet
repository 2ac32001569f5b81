// The two canvases that show the model. The one behind is only painted when the camera moves.
import browser
import extra/gestures
import ../drawing/paint { paint }
import ../drawing/sharpness { FrameCost, Sharpness }
import ../drawing/space { Area, Camera, pixel }
import ../model/finale
import ../model/scene
import ../model/viewpoint { Orbit }
import ../player
import ../rules/instant { Instant }
import ../rules/teeth { Tooth }

var orbit = Orbit {}
var pointers = gestures.Pointers()
var sharpness = Sharpness()
var restorations = 0  // How often the browser has given a canvas back, which it does empty.
var is_over_tooth = false
pub var is_caption_in_the_way = false

fn screen_density() -> F64 { min(window.device_pixel_ratio, 2.0) }
fn painted_density() -> F64 { screen_density() * @sharpness.share(screen_density()) }

// The place that's laid out for a card, even while the card has been moved out of sight.
fn area_of(card: HTMLElement, density: F64) -> Area {
  Area {
    left: density * F64(card.offset_left),
    top: density * F64(card.offset_top),
    right: density * F64(card.offset_left + card.offset_width),
    bottom: density * F64(card.offset_top + card.offset_height),
  }
}

fn overhangs(density: F64) -> List<Area> {
  [area_of(document.element("header"), density), area_of(document.element("aside"), density)]
}

fn camera_for(width: F64, height: F64, density: F64) -> Camera {
  is_still = Window.matches_media("(prefers-reduced-motion: reduce)")
  size = pixel(width, height)
  viewpoint.camera(player.now, @orbit, size, is_still: is_still, overhangs: overhangs(density))
}

// It's rounded before it's shrunk, so that a coarse picture is the sharp one exactly to scale.
fn painted_length(on_page: Int) -> F64 {
  density = screen_density()
  F64((F64(on_page) * density).to_int_clamped(1, 8000)) * @sharpness.share(density)
}

// Gives the canvas its share of the screen's pixels, and returns its camera.
fn fit_to_screen(canvas: HTMLCanvasElement) -> Camera {
  size = pixel(painted_length(canvas.client_width), painted_length(canvas.client_height))
  (width, height) = (size.x.ceil().to_int_clamped(), size.y.ceil().to_int_clamped())
  if canvas.width != width { canvas.width = width }
  if canvas.height != height { canvas.height = height }
  camera_for(size.x, size.y, painted_density())
}

fn keep_backdrop_painted(canvas: HTMLCanvasElement) {
  pen = canvas.get_context("2d") else return
  canvas.on_contextrestored(_ => @restorations += 1)
  var painted: (Camera, Int)? = none, last_frame: F64? = none
  loop {
    camera = fit_to_screen(canvas)
    has_camera_moved = painted?.0 != camera
    if painted != (camera, @restorations) { paint(pen, scene.backdrop(camera)) }
    painted = (camera, @restorations)
    frame = await Window.next_frame()

    // A browser paints after the page's own work, so only the next frame tells what that cost.
    if last_frame is some(last) and player.is_moving {
      @sharpness.adapt(FrameCost { ms: frame - last, has_camera_moved })
    }

    last_frame = frame
  }
}

fn keep_foreground_painted(canvas: HTMLCanvasElement) {
  pen = canvas.get_context("2d") else return
  canvas.on_contextlost(_ => player.set_model_blank(true))
  canvas.on_contextrestored(_ => {
    @restorations += 1
    player.set_model_blank(false)
  })

  var painted: (Instant, Camera, Int)? = none
  loop {
    camera = fit_to_screen(canvas)
    if painted != (player.now, camera, @restorations) {
      paint(pen, scene.foreground(player.now, camera, overhangs: overhangs(painted_density())))
    }

    painted = (player.now, camera, @restorations)
    caption = area_of(document.element("p.caption"), painted_density())
    @is_caption_in_the_way = finale.is_in_the_way(caption, player.now, camera)
    _ = await Window.next_frame()
  }
}

fn tooth_under(event: PointerEvent) -> Tooth? {
  camera = camera_for(event.width, event.height, 1.0)
  viewpoint.tooth_at(player.now, camera, pixel(event.x, event.y))
}

fn move_pointer(event: PointerEvent) {
  if @pointers.move(event) is some(motion) { @orbit = @orbit.dragged(motion.dx, motion.dy) }
  @is_over_tooth = tooth_under(event) is not none
}

fn lift_pointer(event: PointerEvent) {
  was_tap = @pointers.lift(event)
  if was_tap and tooth_under(event) is some(tooth) { player.tempt(tooth) }
}

// An arrow key counts as a drag across a tenth of this square, whatever the window's size.
fn press_key(event: KeyEvent) {
  motion = gestures.key(event, 400.0, 400.0) else return
  event.prevent_default()
  @orbit = @orbit.dragged(motion.dx, motion.dy)
}

pub view Stage() {
  <canvas id="backdrop" aria-hidden="true" on.mount={await keep_backdrop_painted(element)}></canvas>
  <canvas
    id="model"
    class.over-tooth={@is_over_tooth}
    role="img"
    aria-label="A model of a smile: a colonnade of card teeth, played by a felt tongue"
    tabindex="0"
    on.mount={await keep_foreground_painted(element)}
    on.keydown={press_key(event)}
    on.pointerdown={if event.button == 0 { @pointers.press(event) }}
    on.pointermove={move_pointer(event)}
    on.pointerup={lift_pointer(event)}
    on.pointercancel={@pointers.cancel(event)}
  ></canvas>
}
