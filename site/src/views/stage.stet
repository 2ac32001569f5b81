// The canvas that shows the model.
import browser
import ../drawing/paint
import ../drawing/space { Camera, pixel }
import ../model/scene
import ../player
import ../rules/instant { Instant }

fn keep_painted(canvas: HTMLCanvasElement) {
  pen = canvas.get_context("2d", alpha: false) else return
  var painted: (Instant, Camera)? = none
  loop {
    fit_to_screen(canvas)
    camera = scene.camera(pixel(F64(canvas.width), F64(canvas.height)))
    if painted != (player.now, camera) {
      paint.paint(pen, scene.marks(player.now, camera))
      painted = (player.now, camera)
    }

    _ = await Window.next_frame()
  }
}

fn fit_to_screen(canvas: HTMLCanvasElement) {
  density = min(window.device_pixel_ratio, 2.0)
  width = (F64(canvas.client_width) * density).to_int_clamped(1, 8000)
  height = (F64(canvas.client_height) * density).to_int_clamped(1, 8000)
  if canvas.width != width { canvas.width = width }
  if canvas.height != height { canvas.height = height }
}

pub view Stage() {
  <canvas
    id="model"
    role="img"
    aria-label="A smile, built as an architect's model"
    on.mount={await keep_painted(element)}
  ></canvas>
}
