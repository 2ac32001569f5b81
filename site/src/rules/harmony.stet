import ./teeth { Incisor, Tooth }

// The chords of a major key. `degree` is the root's place in the scale, `root` is its distance from
// the keynote in semitones, and `third` is 4 for a major chord and 3 for a minor one.
pub table Chord | degree: Int | root: Int | third: Int {
  one           | 0           | 0         | 4
  two           | 1           | 2         | 3
  three         | 2           | 4         | 3
  four          | 3           | 5         | 4
  five          | 4           | 7         | 4
  six           | 5           | 9         | 3
}

pub fn Chord.has(self, tooth: Tooth) -> Bool {
  (teeth.degree(tooth) - @degree).floor_mod(7) is 0 | 2 | 4
}

// The chord's tooth that's nearest to a place along the row, which may be off its end.
pub fn Chord.nearest(self, place: Int) -> Tooth {
  claim if 0 <= place < teeth.count and @has(place) { result == place }

  var best: Tooth = teeth.low_do + @degree
  for tooth in 0..teeth.count {
    if @has(tooth) and (tooth - place).abs() < (best - place).abs() { best = tooth }
  }

  best
}

// Each of these two has the loose tooth's note in it, so the band shows up any sourness.
pub table cheerful_under(loose: Incisor) -> Chord {
  5    => :one
  6    => :four
  else => :five
}

pub table gloomy_under(loose: Incisor) -> Chord {
  5    => :six
  7    => :three
  else => :two
}

claim every loose in 4..=7 {
  cheerful_under(loose).has(loose) and gloomy_under(loose).has(loose)
}

expect Chord.one.nearest(9) == teeth.high_do and Chord.four.nearest(-3) == 1
