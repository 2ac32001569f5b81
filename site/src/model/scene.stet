// The whole model, drawn from back to front.
import ../drawing/sketch { Mark, Sketch }
import ../drawing/space { Area, Camera }
import ../rules/instant { Instant }
import ./arrows
import ./colonnade
import ./crowd
import ./desk
import ./finale
import ./furniture
import ./notes
import ./pavilion
import ./props
import ./tongue

// The parts that never move.
pub fn backdrop(camera: Camera) -> List<Mark> {
  var sketch = Sketch { camera }
  desk.draw(edit sketch)
  furniture.draw_trees(edit sketch)
  pavilion.draw(edit sketch)
  sketch.marks
}

pub fn foreground(now: Instant, camera: Camera, overhangs: [Area] = []) -> List<Mark> {
  var sketch = Sketch { camera }
  tip = tongue.tip(now)
  tongue.draw_shadow(edit sketch, tip)
  arrows.draw(edit sketch, now, tip)
  if props.is_upstage(now) { props.draw(edit sketch, now) }
  colonnade.draw(edit sketch, now)
  tongue.draw(edit sketch, tip)
  finale.draw_confetti(edit sketch, now)
  draw_crowd(edit sketch, now)
  furniture.draw_camera(edit sketch)
  notes.draw(edit sketch, now)
  if not props.is_upstage(now) { props.draw(edit sketch, now) }
  finale.draw(edit sketch, now, overhangs: overhangs)
  sketch.marks
}

fn draw_crowd(edit sketch: Sketch, now: Instant) {
  figures =
    crowd.figures(now).sorted_by(figure => sketch.camera.nearness(figure.feet).ordered_bits())
  for figure in figures { figure.draw_shadow(edit sketch) }
  for figure in figures { figure.draw(edit sketch) }
}
