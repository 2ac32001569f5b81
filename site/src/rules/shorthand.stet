// How an address spells the meddling. Each step with presses gets the number of steps since the
// last such one, and then up to three letters. "a" to "l" is the tooth that was sprinkled, "B" to
// "Z" counts 2 to 26 sprinkles, and "w" to "z" is the mishap. So "2w98aC" is an apple before step
// 2, and three sprinkles before step 100, with the last on the lowest tooth.
import ./kept { KeptMorning, Presses, Sprinkles }
import ./mishaps { Mishap }
import ./plan { Plan, Seed }

pub fn write(meddling: [Presses]) -> Text {
  claim result.size <= 4 * meddling.size

  var text = "", previous = 0
  for step, presses in meddling {
    invariant if text.is_empty() {
      previous == 0
    } else {
      0 <= previous < step and text.size <= 4 * previous + 4
    }

    if presses == Presses {} { continue }
    text.add("{step - previous}")
    if presses.sprinkles is some(sprinkles) {
      text.push('a' + u8(sprinkles.tooth))
      if sprinkles.count > 1 { text.push('A' + u8(sprinkles.count - 1)) }
    }

    if presses.mishap is some(mishap) { text.push('w' + u8(Int(mishap))) }
    previous = step
  }

  text
}

// That leaves over a hundred of an address's 2,000 characters for the site's own name.
pub proof fn fits_in_an_address(any_morning: KeptMorning) {
  claim write(any_morning.meddling).size <= 1852
}

// This is none unless it's just what `write` gives for something that a viewer could have done.
pub fn read(seed: Seed, text: Str) -> KeptMorning? {
  var meddling = kept.no_meddling(Plan(seed)), step = 0, gap = 0
  for letter in text.bytes {
    if letter.to_digit(10) is some(digit) {
      gap = 10 * gap + Int(digit)
      if step + gap >= meddling.size { return none }
      continue
    }

    (step, gap) = (step + gap, 0)
    edit presses = meddling[step]
    match letter {
      'a'..='l' => presses.sprinkles = Sprinkles { tooth: Int(letter - 'a') }
      'B'..='Z' => presses.sprinkles = Sprinkles {
        ..try presses.sprinkles,
        count: Int(letter - 'A') + 1,
      }
      'w'..='z' => presses.mishap = Mishap.all[Int(letter - 'w')]
      else => return none
    }
  }

  if text.is_empty() or write(meddling) != text { return none }
  KeptMorning.of(seed, meddling)
}
