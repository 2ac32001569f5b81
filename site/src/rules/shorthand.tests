import ../test_helpers/mornings { Habit, kept_with }
import ./kept { finished }
import ./teeth

test "the links that have been sent keep their meaning" {
  meddling = read(7, "2w98aC160lz202fZ")?.meddling else panic("it's a good one")
  expect meddling[2] == Presses { mishap: :apple }
  expect meddling[100] == Presses { sprinkles: Sprinkles { tooth: 0, count: 3 } }
  expect meddling[260] == Presses { sprinkles: Sprinkles { tooth: 11 }, mishap: :paper_plane }
  expect meddling[462] == Presses { sprinkles: Sprinkles { tooth: 5, count: 26 } }
  expect meddling.count(presses => presses != Presses {}) == 4
  expect ["2x", "2y"].map(text => read(7, text)?.meddling[2].mishap) == [:sneeze, :hiccup]
}

test "any meddling reads back, and plays the same morning" (seed: Seed, habits: List<Habit>) {
  first = kept_with(seed, habits)
  text = write(first.meddling)
  if text.is_empty() { return }
  again = read(seed, text) else panic("it can't be read")
  expect again.meddling == first.meddling and finished(again).steps == first.morning.steps
}

test "the busiest viewer leaves an address room to spare" {
  var first = KeptMorning(7)
  while not first.morning.is_complete() {
    first.advance()
    for i in 0..40 { first.tempt((first.morning.steps.size + i) % teeth.count) }
    first.provoke(Mishap.all[first.morning.steps.size % 4])
  }

  text = write(first.meddling)
  expect text.size < 1400
  expect finished(read(7, text) else panic("it can't be read")).steps == first.morning.steps
}

test "what can't be read is set aside" {
  text =
    each("", "!!!", "2w!", "2", "2w5", "w", "02w", "2w0a", "2ab", "2wx", "2B", "2aA", "2m", "2é")
  expect read(7, text) is none and read(7, "2w") is not none
}

test "what no viewer could have done is set aside" {
  (impossible, possible) = each(
    ("1a", "2a"),  // The first two steps are composed before anything can be pressed.
    ("463a", "462a"),
    ("99999999999999999999999a", "99a"),
    ("2w19x", "2w20x"),  // The apple is under way from step 3 to step 20.
    ("91w", "90w"),      // The morning's own hiccup begins at step 90.
    ("280x", "279x"),    // It has to be over by the countdown.
    ("2w303x", "2w303a"),
    ("462w", "462a"),
  )

  expect read(7, impossible) is none and read(7, possible) is not none
}

type Letter = Int where 0 <= it < 20

test "whatever is read is something that the buttons can do" (
  seed: Seed,
  entries: List<(u8, Letter)>,
) {
  text = entries.map(((gap, i)) => "{gap}{Char("abcdefghijklwxyzwxyz"[i])}").join("")
  opened = read(seed, text) else return
  var by_hand = KeptMorning(seed)
  for presses in opened.meddling[2..] {
    by_hand.advance()
    if presses.sprinkles is some(sprinkles) { by_hand.tempt(sprinkles.tooth) }
    if presses.mishap is some(mishap) { by_hand.provoke(mishap) }
  }

  expect write(by_hand.meddling) == text and by_hand.morning.steps == finished(opened).steps
}
