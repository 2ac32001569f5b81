// Helpers for reading a sketch back.
import ../drawing/sketch { Sketch }
import ../drawing/space { Camera, Frame, pixel, up }

pub fn blank_sketch() -> Sketch {
  Sketch {
    camera: Camera { frame: Frame { origin: up(0.0) }, center: pixel(0.0, 0.0), scale: 1.0 },
  }
}

pub fn words_on(sketch: Sketch) -> List<Text> {
  sketch.marks.filter_map(mark => if mark is :words(text, _, _, _, _) { some(text) } else { none })
}
