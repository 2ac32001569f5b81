// Puts marks on a canvas.
import browser
import math { tau }
import ./color { Color }
import ./sketch { Mark }
import ./space { Pixel }

const font_size = 40.0

// It leaves the pen as it was, so that the same marks always give the same pixels.
pub fn paint(pen: CanvasRenderingContext2D, marks: [Mark]) {
  pen.save()
  pen.clear_rect(0, 0, pen.canvas.width, pen.canvas.height)
  pen.line_cap = :round
  pen.line_join = :round
  pen.text_align = :center
  pen.text_baseline = :middle
  pen.font = "italic 600 {font_size}px Georgia, 'Times New Roman', serif"
  for mark in marks {
    match mark {
      :shape(corners, fill, edge) => paint_shape(pen, corners, fill, edge)
      :lines(paths, ink, width) => paint_lines(pen, paths, ink, width)
      :ball(center, radius, fill) => paint_ball(pen, center, radius, fill)
      :blur(shapes, fill, softness) => paint_blur(pen, shapes, fill, softness)
      :words(text, center, across, down, ink) => {
        (x, y) = (across / font_size, down / font_size)
        pen.set_transform(x.x, x.y, y.x, y.y, center.x, center.y)
        pen.fill_style = ink.css()
        pen.fill_text(text, 0, 0)
        pen.reset_transform()
      }
    }
  }

  pen.restore()
}

fn follow(pen: CanvasRenderingContext2D, path: [Pixel]) {
  for i, corner in path {
    if i == 0 { pen.move_to(corner.x, corner.y) } else { pen.line_to(corner.x, corner.y) }
  }
}

fn paint_shape(pen: CanvasRenderingContext2D, corners: [Pixel], fill: Color, edge: Color?) {
  pen.begin_path()
  follow(pen, corners)
  pen.close_path()
  pen.fill_style = fill.css()
  pen.fill()
  ink = edge else return
  pen.stroke_style = ink.css()
  pen.line_width = 1
  pen.stroke()
}

fn paint_lines(pen: CanvasRenderingContext2D, paths: [List<Pixel>], ink: Color, width: F64) {
  pen.begin_path()
  for path in paths { follow(pen, path) }
  pen.stroke_style = ink.css()
  pen.line_width = width
  pen.stroke()
}

fn paint_ball(pen: CanvasRenderingContext2D, center: Pixel, radius: F64, fill: Color) {
  (shine_x, shine_y) = (center.x - radius * 0.35, center.y - radius * 0.4)
  shading = pen.create_radial_gradient(shine_x, shine_y, radius * 0.3, center.x, center.y, radius)
  shading.add_color_stop(0, fill.css())
  shading.add_color_stop(1, fill.lit(0.35).css())
  pen.begin_path()
  pen.arc(center.x, center.y, radius, 0, tau)
  pen.fill_style = shading
  pen.fill()
}

// Safari's canvas has no blur filter. So the shapes are drawn off the edge, and only their shadow
// is moved back into view.
fn paint_blur(pen: CanvasRenderingContext2D, shapes: [List<Pixel>], fill: Color, softness: F64) {
  far = 20000
  pen.save()
  pen.translate(-far, 0)
  pen.shadow_offset_x = far
  pen.shadow_blur = softness
  pen.shadow_color = fill.css()
  pen.fill_style = "black"
  pen.begin_path()
  for corners in shapes { follow(pen, corners) }
  pen.fill()
  pen.restore()
}
