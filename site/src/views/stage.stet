// The two canvases that show the model. The one behind is only painted when the camera moves.
import browser
import extra/gestures
import ../drawing/paint { paint }
import ../drawing/space { Area, Camera, pixel }
import ../model/finale
import ../model/scene
import ../model/viewpoint { Orbit }
import ../player
import ../rules/instant { Instant }
import ../rules/teeth { Tooth }

var orbit = Orbit {}
var pointers = gestures.Pointers()
var is_over_tooth = false
pub var is_caption_in_the_way = false

fn screen_density() -> F64 { min(window.device_pixel_ratio, 2.0) }

// The place that's laid out for a card, even while the card has been moved out of sight.
fn area_of(card: HTMLElement, density: F64) -> Area {
  Area {
    left: density * F64(card.offset_left),
    top: density * F64(card.offset_top),
    right: density * F64(card.offset_left + card.offset_width),
    bottom: density * F64(card.offset_top + card.offset_height),
  }
}

fn overhangs(density: F64) -> List<Area> {
  [area_of(document.element("header"), density), area_of(document.element("aside"), density)]
}

fn camera_for(width: F64, height: F64, density: F64) -> Camera {
  is_still = Window.matches_media("(prefers-reduced-motion: reduce)")
  size = pixel(width, height)
  viewpoint.camera(player.now, @orbit, size, is_still: is_still, overhangs: overhangs(density))
}

// Gives the canvas a pixel for each of the screen's, and returns its camera.
fn fit_to_screen(canvas: HTMLCanvasElement) -> Camera {
  density = screen_density()
  width = (F64(canvas.client_width) * density).to_int_clamped(1, 8000)
  height = (F64(canvas.client_height) * density).to_int_clamped(1, 8000)
  if canvas.width != width { canvas.width = width }
  if canvas.height != height { canvas.height = height }
  camera_for(F64(width), F64(height), density)
}

fn keep_backdrop_painted(canvas: HTMLCanvasElement) {
  pen = canvas.get_context("2d") else return
  var painted: Camera? = none
  loop {
    camera = fit_to_screen(canvas)
    if painted != camera { paint(pen, scene.backdrop(camera)) }
    painted = camera
    _ = await Window.next_frame()
  }
}

fn keep_foreground_painted(canvas: HTMLCanvasElement) {
  pen = canvas.get_context("2d") else return
  var painted: (Instant, Camera)? = none
  loop {
    camera = fit_to_screen(canvas)
    if painted != (player.now, camera) {
      paint(pen, scene.foreground(player.now, camera, overhangs: overhangs(screen_density())))
    }

    painted = (player.now, camera)
    caption = area_of(document.element("p.caption"), screen_density())
    @is_caption_in_the_way = finale.is_in_the_way(caption, player.now, camera)
    _ = await Window.next_frame()
  }
}

fn tooth_under(event: PointerEvent) -> Tooth? {
  camera = camera_for(event.width, event.height, 1.0)
  viewpoint.tooth_at(player.now, camera, pixel(event.x, event.y))
}

fn move_pointer(event: PointerEvent) {
  if @pointers.move(event) is some(motion) { @orbit = @orbit.dragged(motion.dx, motion.dy) }
  @is_over_tooth = tooth_under(event) is not none
}

fn lift_pointer(event: PointerEvent) {
  was_tap = @pointers.lift(event)
  if was_tap and tooth_under(event) is some(tooth) { player.tempt(tooth) }
}

// An arrow key counts as a drag across a tenth of this square, whatever the window's size.
fn press_key(event: KeyEvent) {
  motion = gestures.key(event, 400.0, 400.0) else return
  event.prevent_default()
  @orbit = @orbit.dragged(motion.dx, motion.dy)
}

pub view Stage() {
  <canvas id="backdrop" aria-hidden="true" on.mount={await keep_backdrop_painted(element)}></canvas>
  <canvas
    id="model"
    class.over-tooth={@is_over_tooth}
    role="img"
    aria-label="A model of a smile: a colonnade of card teeth, played by a felt tongue"
    tabindex="0"
    on.mount={await keep_foreground_painted(element)}
    on.keydown={press_key(event)}
    on.pointerdown={if event.button == 0 { @pointers.press(event) }}
    on.pointermove={move_pointer(event)}
    on.pointerup={lift_pointer(event)}
    on.pointercancel={@pointers.cancel(event)}
  ></canvas>
}
