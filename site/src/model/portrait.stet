// The school photograph. It's a child cut from colored card, and the model is the smile.
import math { pi }
import random
import ../drawing/color { Color, card, graphite, hex, red_pencil }
import ../drawing/easing { scatter }
import ../drawing/sketch { Mark, Sketch }
import ../drawing/space { Camera, Frame, Point, ellipse, pixel, point, rectangle, spread, up }
import ../rules/instant { Instant }
import ./colonnade
import ./crowd
import ./tongue

pub const width = 900
pub const height = 1140

type Hairdo = fringe | curls | bunches
data Looks { skin: Color, hair: Color, hairdo: Hairdo, has_glasses: Bool }

// The face is drawn flat, with its origin just above the mouth.
const paper = Frame { origin: up(0.0) }
const head_on = Camera { frame: paper, center: pixel(450.0, 560.0), scale: 30.0 }

const tie = [(-0.5, -8.0), (0.6, -8.0), (1.9, -13.0), (1.0, -14.4), (-0.4, -13.3)]
const parting = [(-6.5, 8.3), (-3.0, 9.6), (0.0, 11.6), (3.0, 9.6), (6.5, 8.3)]
const home_haircut = [(-7.0, 9.2), (-1.0, 8.9), (-0.4, 10.6), (0.3, 8.7), (7.2, 7.9)]

pub fn marks(at_shutter: Instant) -> List<Mark> {
  looks = looks_for(at_shutter.plan.seed)
  var sketch = Sketch { camera: head_on }
  draw_backcloth(edit sketch)
  draw_back_hair(edit sketch, looks)
  draw_uniform(edit sketch)

  // An instant has the viewer's latest sprinkles, which may have been put on since the shutter.
  draw_smile(edit sketch, Instant { ..at_shutter, sprinkle: at_shutter.step.sprinkle })
  draw_face(edit sketch, looks)
  draw_eyes(edit sketch, looks)
  draw_front_hair(edit sketch, looks)
  draw_mount(edit sketch, at_shutter.plan.seed)
  sketch.marks
}

fn looks_for(seed: Int) -> Looks {
  var rng = random.stream(seed, 3)
  Looks {
    skin: hex([0xf8d9bd, 0xecbd94, 0xd29c6c, 0xb98155, 0xa06c46][rng.below(5)]),
    hair: hex([0x2c2220, 0x553320, 0x2c2220, 0xb5502a][rng.below(4)]),
    hairdo: Hairdo.all[rng.below(Hairdo.all.size)],
    has_glasses: rng.chance(0.35),
  }
}

fn oval(x: F64, y: F64, across: F64, down: F64) -> List<Point> {
  Frame { origin: point(x, y, 0.0) }.outline(ellipse(across, down, 48))
}

fn path(corners: [(F64, F64)]) -> List<Point> { corners.map(((x, y)) => point(x, y, 0.0)) }
fn closed(outline: [Point]) -> List<Point> { outline + [outline[0]] }

fn arch(x: F64, y: F64, half_width: F64, rise: F64) -> List<Point> {
  spread(-1.0, 1.0, 12).map(it => point(x + half_width * it, y + rise * (1.0 - it * it), 0.0))
}

// Each piece of card casts a small shadow on those that were glued down before it.
fn glue(edit sketch: Sketch, outline: [Point], fill: Color) {
  shadow = sketch.project(outline.map(corner => corner + point(0.08, -0.16, 0.0)))
  sketch.marks.push(:blur([shadow], graphite.faded(0.4), 9.0))
  sketch.shape(outline, fill)
}

fn draw_backcloth(edit sketch: Sketch) {
  sketch.shape(paper.outline(rectangle(-15.0, -20.0, 15.0, 20.0)), hex(0x4f7db5))
  for i in 0..26 {
    cloud = oval(30.0 * scatter(i, 1) - 15.0, 34.0 * scatter(i, 2) - 15.0, 9.0, 6.0)
    sketch.marks.push(:blur([sketch.project(cloud)], hex(0xc4dcf5).faded(0.3), 70.0))
  }
}

fn draw_uniform(edit sketch: Sketch) {
  glue(edit sketch, oval(0.0, -16.5, 23.0, 19.0), hex(0x27406e))
  glue(edit sketch, path([(-3.8, -7.0), (3.8, -7.0), (0.0, -15.0)]), card)
  glue(edit sketch, path(tie), red_pencil)
  for side in [-1.0, 1.0] {
    glue(edit sketch, path([(0.0, -8.4), (side * 4.4, -6.8), (side * 3.2, -10.9)]), card)
  }
}

// The same teeth and tongue as on the stage, with the builders still on the job.
fn draw_smile(edit sketch: Sketch, now: Instant) {
  sketch.shape(mouth(), hex(0x4a1a2e))
  sketch.shape(oval(0.0, -5.4, 8.0, 1.6), hex(0xe9879a))
  sketch.camera = Camera {
    frame: Frame { origin: point(0.0, 0.0, 9.0) }.bowed(-0.5),
    center: head_on.project(up(-5.15)),
    scale: 27.0,
  }

  tongue.draw(edit sketch, tongue.tip(now))
  colonnade.draw(edit sketch, now)
  for builder in crowd.builders(now) { builder.draw(edit sketch) }
  sketch.camera = head_on
  for x in spread(-5.4, 5.4, 7) {
    upper_tooth = Frame { origin: point(x, 0.025 * x * x - 0.6, 0.0) }.rolled(pi - 0.03 * x)
    crown =
      colonnade.incisor.filter(corner => corner.y > 1.05).map(corner => corner - pixel(0.0, 1.3))
    sketch.shape(upper_tooth.outline(crown), card, card.lit(0.1))
  }
}

// It runs clockwise, so that it cuts a hole in the face.
fn mouth() -> List<Point> {
  lower = spread(0.0, pi, 30).map(angle => point(6.3 * angle.cos(), 0.2 - 5.7 * angle.sin(), 0.0))
  arch(0.0, 0.2, 6.3, -1.0) + lower
}

fn draw_face(edit sketch: Sketch, looks: Looks) {
  for side in [-1.0, 1.0] {
    glue(edit sketch, oval(side * 9.0, 2.4, 3.0, 3.8), looks.skin)
  }

  glue(edit sketch, closed(oval(0.0, 2.2, 17.8, 20.6)) + mouth(), looks.skin)
  rosy = looks.skin.mix(hex(0xd9405c), 0.55)
  for side in [-1.0, 1.0] {
    sketch.shape(oval(side * 6.2, 1.9, 3.2, 2.2), rosy.faded(0.4))
  }

  glue(edit sketch, oval(0.0, 2.0, 1.9, 1.5), looks.skin.mix(rosy, 0.25))
  for i in 0..12 {
    x = (2.0 + 2.6 * scatter(i, 1)) * (if i % 2 == 0 { 1.0 } else { -1.0 })
    sketch.shape(oval(x, 1.4 + 1.2 * scatter(i, 2), 0.2, 0.2), hex(0x6b3a1e).faded(0.5))
  }
}

// One eye has blinked at the flash.
fn draw_eyes(edit sketch: Sketch, looks: Looks) {
  sketch.shape(oval(-3.3, 5.2, 1.6, 2.0), graphite)
  sketch.shape(oval(-3.55, 5.6, 0.55, 0.55), card)
  sketch.line(arch(3.3, 4.8, 1.2, 0.8), graphite, 0.36)
  sketch.lines([arch(-3.4, 7.5, 1.3, 0.6), arch(3.4, 6.7, 1.3, 0.35)], looks.hair, 0.42)
  if not looks.has_glasses { return }
  rims = [-3.3, 3.3].map(x => closed(oval(x, 5.1, 4.6, 4.3)))
  sketch.lines(rims + [arch(0.0, 5.3, 1.0, 0.4)], red_pencil, 0.28)
}

fn draw_back_hair(edit sketch: Sketch, looks: Looks) {
  if looks.hairdo == :bunches {
    for side in [-1.0, 1.0] {
      glue(edit sketch, oval(side * 9.6, 12.0, 6.2, 6.2), looks.hair)
      glue(edit sketch, oval(side * 7.6, 10.6, 2.8, 2.8), hex(0xffd75e))
    }
  }

  glue(edit sketch, oval(0.0, 5.8, 19.2, 16.4), looks.hair)
}

fn draw_front_hair(edit sketch: Sketch, looks: Looks) {
  crown = spread(0.0, pi, 16).map(angle => point(9.1 * angle.cos(), 5.5 + 8.0 * angle.sin(), 0.0))
  match looks.hairdo {
    :curls => {
      for i, curl in crown {
        glue(edit sketch, oval(curl.x, curl.y - F64(i % 2), 4.6, 4.8), looks.hair)
      }
    }
    :bunches => glue(edit sketch, crown + path(parting), looks.hair)
    :fringe => {
      glue(edit sketch, crown + path(home_haircut), looks.hair)
      sketch.lines(
        [arch(2.6, 13.6, 1.8, 2.0)[..9], arch(-0.8, 13.8, 1.4, 1.3)[4..]],
        looks.hair,
        0.35,
      )
    }
  }
}

fn draw_mount(edit sketch: Sketch, seed: Int) {
  outside = paper.outline(rectangle(-16.0, -20.0, 16.0, 20.0))
  window = paper.outline(rectangle(-13.7, -15.0, 13.7, 17.4))
  sketch.shape(closed(outside) + closed(window).reversed(), card)
  sketch.words("Picture day, morning no. {seed}", Frame { origin: up(-17.1) }, 1.5, graphite)
}
