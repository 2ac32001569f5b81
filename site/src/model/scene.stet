// The whole model, drawn from back to front.
import ../drawing/sketch { Mark, Sketch }
import ../drawing/space { Camera, Frame, Pixel, point }
import ../rules/instant { Instant }
import ./arrows
import ./colonnade
import ./crowd
import ./desk
import ./finale
import ./furniture
import ./notes
import ./pavilion
import ./props
import ./tongue

pub fn camera(size: Pixel) -> Camera {
  frame = Frame { origin: point(0.0, 0.0, 6.4) }.bowed(-0.6)
  Camera { frame, center: size / 2.0, scale: min(size.x / 23.0, size.y / 17.5) }
}

pub fn marks(now: Instant, camera: Camera) -> List<Mark> {
  var sketch = Sketch { camera }
  tip = tongue.tip(now)
  desk.draw(edit sketch)
  furniture.draw_trees(edit sketch)
  pavilion.draw(edit sketch)
  tongue.draw_shadow(edit sketch, tip)
  arrows.draw(edit sketch, now, tip)
  colonnade.draw(edit sketch, now)
  tongue.draw(edit sketch, tip)
  finale.draw_confetti(edit sketch, now)
  draw_crowd(edit sketch, now)
  furniture.draw_camera(edit sketch)
  notes.draw(edit sketch, now)
  props.draw(edit sketch, now)
  finale.draw(edit sketch, now)
  sketch.marks
}

fn draw_crowd(edit sketch: Sketch, now: Instant) {
  figures =
    crowd.figures(now).sorted_by(figure => sketch.camera.nearness(figure.feet).ordered_bits())
  for figure in figures { figure.draw_shadow(edit sketch) }
  for figure in figures { figure.draw(edit sketch) }
}
