// Each melody note floats up from its tooth. A sour one is crooked, and a whistle is a puff of air.
import ../drawing/color { blue_pencil, graphite, red_pencil }
import ../drawing/easing { ramp, scatter }
import ../drawing/sketch { Sketch }
import ../drawing/space { Frame, ellipse, pixel, point, spread }
import ../rules/instant { Instant }
import ../rules/melody
import ./colonnade

const lifetime = 6.0

pub fn draw(edit sketch: Sketch, now: Instant) {
  for step in now.recent {
    note = melody.note(now.plan, step) else continue
    age = now.since(step.number) / lifetime
    if age >= 1.0 { continue }
    socket = colonnade.socket(note.tooth)
    drift = point(3.0 * scatter(step.number, 1) - 1.5, 3.6, 0.0) * age.sqrt()
    frame = Frame {
      ..sketch.camera.frame,
      origin: socket.at(0.0, colonnade.height + 0.4, 0.0) + drift,
    }

    opacity = ramp(age, 1.0, 0.5)
    crookedness = F64(now.plan.side.sign * step.looseness) / 2500.0
    match note.timbre {
      :prim => draw_quaver(edit sketch, frame, graphite.faded(opacity))
      :sour => draw_quaver(edit sketch, frame.rolled(crookedness), red_pencil.faded(opacity))
      :whistle => {
        draw_quaver(edit sketch, frame, blue_pencil.faded(opacity))
        draw_puff(edit sketch, socket, age)
      }
    }
  }
}

fn draw_quaver(edit sketch: Sketch, frame: Frame, ink: color.Color) {
  stem = frame.outline([pixel(0.14, 0.04), pixel(0.14, 0.72), pixel(0.34, 0.5), pixel(0.33, 0.32)])

  // A pale edge lets it be seen against the felt.
  edge = color.card.faded(ink.opacity)
  sketch.line(stem, edge, 0.11)
  sketch.shape(frame.rolled(-0.4).outline(ellipse(0.38, 0.28, 10)), ink, edge)
  sketch.line(stem, ink, 0.055)
}

// Three curls of breath blow out through the gap.
fn draw_puff(edit sketch: Sketch, gap: Frame, age: F64) {
  for way in [-1.0, 0.2, 1.0] {
    curl = spread(ramp(age, 0.25, 1.0), ramp(age, -0.1, 0.45), 24).map(along => {
      turn = 7.0 * ramp(along, 0.55, 1.0)
      radius = 0.5 - 0.035 * turn
      aside = 1.7 * way * along * along + way.sign() * (0.5 - radius * turn.cos())
      gap.at(aside, 1.4, 0.8 + 5.0 * min(along, 0.55) + 1.6 * radius * turn.sin())
    })

    sketch.line(curl, color.hex(0x5fb2f2).faded(ramp(age, 1.0, 0.6)), 0.09)
  }
}
