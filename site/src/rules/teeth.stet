// The row of teeth, which is a major scale that rises from left to right.

pub const count = 12

pub type Tooth = Int where 0 <= it < count

// Only one of the four front teeth can be the loose one.
pub type Incisor = Int where 4 <= it <= 7

pub const low_do = 3
pub const high_do = 10

const scale = [-5, -3, -1, 0, 2, 4, 5, 7, 9, 11, 12, 14]
const names: List<Text> = ["do", "re", "mi", "fa", "sol", "la", "ti"]

// How far a tooth's note is above the keynote.
pub fn semitones(tooth: Tooth) -> Int { scale[tooth] }

// Fa and do are a semitone above the tooth before them, and the rest are a whole tone.
claim every tooth in 1..count {
  semitones(tooth) - semitones(tooth - 1) == if tooth is 3 | 6 | 10 { 1 } else { 2 }
}

// A tooth's place in the scale, from 0 for do to 6 for ti.
pub fn degree(tooth: Tooth) -> Int { (tooth - low_do).floor_mod(7) }

pub fn name(tooth: Tooth) -> Text { names[degree(tooth)] }

// No two teeth have the same one.
pub fn full_name(tooth: Tooth) -> Text {
  if tooth < low_do { return "low {name(tooth)}" }
  if tooth >= high_do { "high {name(tooth)}" } else { name(tooth) }
}

expect name(0) == "sol" and name(low_do) == "do" and name(11) == "re"
expect semitones(low_do) == 0 and semitones(7) == 7 and semitones(high_do) == 12
