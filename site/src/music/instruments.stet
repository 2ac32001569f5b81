// What everything sounds like.
import ../rules/melody { Timbre }
import ./voice { Patch }

const xylophone = Patch {
  source: :tone(3.0, 1.6),
  level: 0.2,
  transpose: 12,
  decay: 0.22,
  release: 0.08,
  mellowing: 0.05,
}

const clarinet = Patch { source: :tone(2.0, 1.15), level: 0.19, attack: 0.012, decay: 1.6 }
const kazoo = Patch { source: :tone(1.0, 2.3), level: 0.22, attack: 0.012, decay: 2.0 }

const whistling = Patch {
  source: :tone(1.0, 0.06),
  level: 0.25,
  transpose: 24,
  attack: 0.025,
  release: 0.04,
}

const breath = Patch { source: :noise(14.0), level: 0.09, transpose: 24, attack: 0.006, decay: 0.5 }
const lisp = Patch { source: :noise(2.0), level: 0.07, transpose: 43, attack: 0.005, decay: 0.06 }

pub table for_melody(timbre: Timbre) -> List<Patch> {
  :prim    => [xylophone, clarinet]
  :sour    => [xylophone, kazoo]
  :whistle => [whistling, breath, lisp]
}

const drumhead = Patch { ..thump(0.08, 0.035), transpose: -50 }
const shimmer = Patch { ..hiss(0.03, 0.6), source: :noise(25.0), transpose: -7 }
const clang = Patch { ..struck(3.5, 1.4, 0.16, 0.35), release: 0.35, mellowing: 0.3 }
const woodblock = Patch { ..struck(2.37, 1.8, 0.5, 0.028), mellowing: 0.012 }
const plop = Patch { ..struck(1.0, 0.3, 0.75, 0.045), glide_from: 0.2, glide_time: 0.02 }

const blast = Patch {
  ..hiss(0.75, 0.2),
  attack: 0.008,
  release: 0.12,
  glide_from: 4.0,
  glide_time: 0.12,
}

const rising_wind = Patch {
  source: :noise(5.0),
  level: 0.16,
  attack: 0.7,
  glide_from: 0.2,
  glide_time: 1.0,
}

const rising_voice = Patch { ..brass(3.0, 0.17), attack: 0.12, glide_from: 0.6, glide_time: 0.25 }
const falling_voice = Patch { ..brass(1.1, 0.3), decay: 0.25, glide_from: 2.0, glide_time: 0.2 }

const squeak = Patch {
  ..brass(2.2, 0.4),
  attack: 0.003,
  decay: 0.09,
  glide_from: 0.35,
  glide_time: 0.03,
}

// None of these can play the melody.
pub table Instrument | pan: F64 | patches: List<Patch> {
  tuba               | 0.2      | [brass(1.9, 0.24)]
  horn               | 0.35     | [brass(1.7, 0.058)]
  bass_drum          | 0.1      | [thump(0.38, 0.1)]
  snare              | -0.25    | [hiss(0.27, 0.05), drumhead]
  cymbal             | -0.4     | [hiss(0.13, 0.45), shimmer]
  bell               | 0.0      | [clang]
  knock              | 0.0      | [woodblock, hiss(0.5, 0.008)]
  cork               | 0.0      | [plop]
  crack              | 0.0      | [hiss(0.85, 0.022)]
  gust               | 0.0      | [blast]
  whoosh             | -0.3     | [rising_wind]
  gasp               | 0.0      | [rising_voice, Patch { ..breath, attack: 0.1 }]
  yelp               | 0.0      | [squeak]
  groan              | 0.0      | [falling_voice]
}

fn struck(ratio: F64, brightness: F64, level: F64, decay: F64) -> Patch {
  Patch { source: :tone(ratio, brightness), level, decay }
}

fn brass(brightness: F64, level: F64) -> Patch {
  Patch {
    source: :tone(1.0, brightness),
    level,
    attack: 0.014,
    decay: 2.5,
    mellowing: 1.2,
    glide_from: 0.98,
    glide_time: 0.02,
  }
}

fn thump(level: F64, decay: F64) -> Patch {
  Patch {
    source: :tone(1.0, 0.3),
    level,
    decay,
    release: decay,
    glide_from: 2.2,
    glide_time: 0.018,
  }
}

fn hiss(level: F64, decay: F64) -> Patch {
  Patch { source: :noise(1.0), level, decay, release: decay }
}
