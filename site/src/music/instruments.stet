// What everything sounds like.
import ../rules/melody { Timbre }
import ./voice { Patch }

const xylophone = Patch {
  source: :tone(3.0, 1.6),
  level: 0.2,
  transpose: 12,
  decay: 0.22,
  release: 0.08,
  mellowing: 0.05,
}

const clarinet = Patch { source: :tone(2.0, 1.15), level: 0.19, attack: 0.012, decay: 1.6 }
const kazoo = Patch { source: :tone(1.0, 2.3), level: 0.22, attack: 0.012, decay: 2.0 }

const whistling = Patch {
  source: :tone(1.0, 0.06),
  level: 0.25,
  transpose: 24,
  attack: 0.025,
  release: 0.04,
}

const breath = Patch { source: :noise(14.0), level: 0.09, transpose: 24, attack: 0.006, decay: 0.5 }
const lisp = Patch { source: :noise(2.0), level: 0.07, transpose: 43, attack: 0.005, decay: 0.06 }

pub table for_melody(timbre: Timbre) -> List<Patch> {
  :prim    => [xylophone, clarinet]
  :sour    => [xylophone, kazoo]
  :whistle => [whistling, breath, lisp]
}
