// How the loose tooth leans, and how sour that makes it. Angles are in hundredths of a degree.

// A lean to the left, toward the lower notes, is negative.
pub type Lean = Int where -4500 <= it <= 4500

// How hard a knock is, in thousandths of the hold that the tooth has left.
pub type Force = Int where 1 <= it <= 1000

pub table Side | sign: Int {
  left         | -1
  right        | 1
}

pub const ticks_per_step = 8
const hanging_by_a_thread = 3200

// The tooth's leans at even intervals through one step of the march, with both ends included.
// The picture and the sound both follow this one list.
pub type Sway = List<Lean> where it.size == ticks_per_step + 1

// The tooth is a damped spring. Its looseness is the angle at which it would come to rest.
pub type Wobble { side: Side, pub readonly looseness: Size, pub readonly lean: Lean, speed: Int }

pub fn Wobble.new(side: Side) -> Wobble {
  Wobble { side, looseness: 300, lean: 300 * side.sign, speed: 0 }
}

pub fn Wobble.knock(edit self, force: Force) {
  claim @looseness > old @looseness
  claim @lean == old @lean

  @looseness += max(1, (hanging_by_a_thread - @looseness) * force / 1000)
  @speed = @side.sign * (90 + @looseness / 9 + 2 * force)
}

// Lets the tooth swing for one step.
pub fn Wobble.swing(edit self) -> Sway {
  claim result[0] == old @lean and result[ticks_per_step] == @lean
  claim @looseness == old @looseness

  var leans: List<Lean> = [@lean]
  for _ in 0..ticks_per_step {
    stretch = @side.sign * @looseness - @lean
    @speed = (@speed + stretch * 30 / 100) * 87 / 100
    @lean = (@lean + @speed).clamp(-4500, 4500)
    leans.push(@lean)
  }

  leans
}

// How far out of tune a lean puts the note, in hundredths of a cent. It bends toward the note of
// the neighbor that it leans on, by three cents to a degree.
pub fn sourness(lean: Lean) -> Int { 3 * lean }

// Reads a step's leans or sournesses part of the way through it, as whole degrees or cents.
pub fn partway(hundredths: [Int], fraction: F64) -> F64 {
  ticks = fraction * F64(ticks_per_step)
  tick = ticks.floor().to_int_clamped(0, ticks_per_step - 1)
  (from, to) = (F64(hundredths[tick]), F64(hundredths[tick + 1]))
  (from + (to - from) * (ticks - F64(tick))) / 100.0
}
