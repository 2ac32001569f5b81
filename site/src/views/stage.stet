// The two canvases that show the model. The one behind is only painted when the camera moves.
import browser
import ../drawing/paint { paint }
import ../drawing/space { Camera }
import ../model/finale
import ../model/scene
import ../player
import ../rules/instant { Instant }
import ./canvases { keep_drawn }
import ./stage/grid { Grid }
import ./stage/handling
import ./stage/timing

// All that the canvases are painted from.
data Shot { now: Instant, camera: Camera, grid: Grid }

var on_show: Shot? = none
pub var is_caption_in_the_way = false

fn paint_backdrop(pen: CanvasRenderingContext2D) {
  shot = @on_show else return
  paint(pen, scene.backdrop(shot.camera))
}

fn paint_foreground(pen: CanvasRenderingContext2D) {
  shot = @on_show else return
  paint(pen, scene.foreground(shot.now, shot.camera, overhangs: shot.grid.overhangs()))
}

fn make_way_for_the_fall(shot: Shot) {
  caption = shot.grid.area_of(document.element("p.caption"))
  @is_caption_in_the_way = finale.is_in_the_way(caption, shot.now, shot.camera)
}

fn follow_the_morning(backdrop: HTMLCanvasElement, foreground: HTMLCanvasElement) {
  backdrop_pen = backdrop.get_context("2d") else return
  foreground_pen = foreground.get_context("2d") else return
  loop {
    grid = Grid.for_painting(foreground, timing.sharpness)
    for canvas in [backdrop, foreground] { grid.fit(canvas) }

    shot = Shot { now: player.now, camera: grid.camera(player.now, handling.orbit), grid }
    (has_camera_moved, has_changed) = (@on_show?.camera != shot.camera, @on_show != shot)
    if has_changed { @on_show = shot }
    if has_camera_moved { paint_backdrop(backdrop_pen) }
    if has_changed { paint_foreground(foreground_pen) }

    make_way_for_the_fall(shot)
    await timing.wait_for_frame(has_camera_moved)
  }
}

pub view Stage() {
  task show_each_frame {
    await next_draw()
    await follow_the_morning(document.element("canvas#backdrop"), document.element("canvas#model"))
  }

  // No touch can be seen while the browser's graphics restart, so the morning waits.
  task report_blank_model {
    await next_draw()
    canvas = document.element("canvas#model")
    canvas.on_contextlost(_ => player.set_model_blank(true))
    canvas.on_contextrestored(_ => player.set_model_blank(false))
    await sleep(forever)
  }

  <canvas
    id="backdrop"
    aria-hidden="true"
    on.mount={await keep_drawn(element, paint_backdrop)}
  ></canvas>
  <canvas
    id="model"
    class.over-tooth={handling.is_over_tooth}
    role="img"
    aria-label="A model of a smile: a colonnade of card teeth, played by a felt tongue"
    tabindex="0"
    on.mount={await keep_drawn(element, paint_foreground)}
    on.keydown={handling.press_key(event)}
    on.pointerdown={handling.press_pointer(event)}
    on.pointermove={handling.move_pointer(event)}
    on.pointerup={handling.lift_pointer(event)}
    on.pointercancel={handling.cancel_pointer(event)}
  ></canvas>
}
