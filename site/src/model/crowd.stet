// Who stands where on the model, and how they take the morning.
import math { pi }
import ../drawing/color { graphite, hex }
import ../drawing/easing { ease, hop, scatter }
import ../drawing/space { pixel, point }
import ../rules/instant { Instant }
import ../rules/plan { beat }
import ./figure { Figure, Gear }
import ./layout { around, bearing_of, on_stair, plaza }

const blazer = hex(0x34528a)
const tunic = hex(0xc8372d)
const unpainted = hex(0xc9c7cc)
const safety_vest = hex(0xf58a2e)

pub fn figures(now: Instant) -> List<Figure> {
  everyone = queue(now) + band(now) + bystanders() + builders(now) + [teacher(), photographer(now)]
  List.filled_by(everyone.size, i => reacting(everyone[i], now, scatter(i, 1)))
}

// Left, right, left, for as long as the band is playing.
fn marking_time(now: Instant) -> F64 {
  is_scared = now.step.mishap?.scares_tongue() == true
  is_over = now.step.number >= now.plan.last_chord()
  if is_scared or is_over or now.scene() is :countdown | :drop | :photograph { return 0.0 }
  (now.time * pi / F64(beat)).sin()
}

// They're lined up by height.
fn queue(now: Instant) -> List<Figure> {
  List.filled_by(11, i => {
    bearing = -0.52 - 0.068 * F64(i)
    feet = around(bearing, 11.7 + 2.1 * bearing.cos(), plaza)
    gear: Gear = if i % 3 == 1 { :satchel } else { :nothing }
    Figure { feet, height: 0.8 + 0.035 * F64(i), coat: blazer, gear, stride: marking_time(now) }
  })
}

fn teacher() -> Figure {
  Figure { feet: around(-0.42, 14.3, plaza), height: 1.45, coat: hex(0x6f8f5a), gear: :clipboard }
}

// They stand close to the stairs, so that an upright phone shows them.
fn band(now: Instant) -> List<Figure> {
  stride = marking_time(now)
  instruments: List<Gear> = [:drum, :horn, :horn, :horn, :cymbals, :drum, :tuba]
  List.filled_by(instruments.size, i => {
    (rank, file) = (F64(i / 4), F64(i % 4))
    reach = 0.06 + 0.26 * stride.abs()
    is_blown = instruments[i] is :horn | :tuba
    Figure {
      feet: around(0.6 + 0.075 * file - 0.045 * rank, 13.0 - 0.12 * file + 1.9 * rank, plaza),
      height: 1.1,
      coat: tunic,
      hat: :shako,
      gear: instruments[i],
      left_hand: if is_blown { pixel(-0.25, 0.8) } else { pixel(-reach, 0.66) },
      right_hand: if is_blown { pixel(0.12, 0.55) } else { pixel(reach, 0.66) },
      stride,
      tilt: 0.06 * stride,
    }
  })
}

fn bystanders() -> List<Figure> {
  [(2, -1.0), (2, -0.94), (4, -0.7), (1, 0.86), (3, 0.62), (4, 0.66), (0, 1.28), (0, -1.3)].map(
    ((stair, bearing)) => {
      Figure { feet: on_stair(stair, bearing), height: 1.12 - 0.06 * F64(stair), coat: unpainted }
    }
  )
}

// One takes notes on the loose tooth. The other tries to hold it up, and leans as it does.
pub fn builders(now: Instant) -> List<Figure> {
  (site, side) = (bearing_of(now.plan.loose), F64(now.plan.side.sign))
  surveyor = Figure {
    feet: on_stair(1, site - side * 0.1),
    height: 0.95,
    coat: safety_vest,
    hat: :hard_hat,
  }

  strain = ease((now.lean() else 0.0).abs(), 5.0, 14.0)
  [
    Figure { ..surveyor, gear: :clipboard },
    Figure {
      ..surveyor,
      feet: on_stair(0, site + side * 0.115),
      left_hand: surveyor.left_hand.mix(pixel(-0.14 - side * 0.12, 1.12), strain),
      right_hand: surveyor.right_hand.mix(pixel(0.14 - side * 0.12, 1.12), strain),
      tilt: -(now.lean() else 0.0).to_radians() * 0.7 * strain,
    },
  ]
}

fn photographer(now: Instant) -> Figure {
  raised =
    ease(now.since(now.plan.countdown()), -2.0, 0.0) - ease(now.since(now.plan.shutter()), 0.0, 2.0)
  Figure {
    feet: point(6.75, plaza, 14.3),
    height: 1.6,
    coat: graphite,
    hat: :beret,
    left_hand: pixel(-0.36, 0.74),
    right_hand: pixel(0.2, 0.45).mix(pixel(0.28, 1.15), raised),
  }
}

// `quirk` is from 0 to 1, and keeps them from all moving as one.
fn reacting(take figure: Figure, now: Instant, quirk: F64) -> Figure {
  if now.since_strike(:sneeze) is some(since) {
    flattened = ease(since, 0.0, 0.6 + quirk) - ease(since, 3.0 + quirk, 5.9)
    figure.tilt += (1.2 + 0.3 * quirk).copysign(figure.feet.x) * flattened
  }

  if now.since_strike(:hiccup) is some(since) {
    figure.jump = (0.7 + quirk) * hop(since, 0.0, 2.0 + quirk)
  }

  if now.since_strike(:apple) is some(since) { figure.jump = 0.3 * hop(since, 0.0, 1.0 + quirk) }
  if now.scene() == :triumph and figure.hat != :shako {
    wave = 0.08 * (now.time + 6.0 * quirk).sin()
    figure.left_hand = pixel(wave - 0.25, 1.08)
    figure.right_hand = pixel(wave + 0.25, 1.08)
    figure.jump = (0.1 + 0.3 * quirk) * marking_time(now).abs()
  }

  figure
}
