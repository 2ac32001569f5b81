import ./mornings { Meddling, kept_with, meddle_until, played }
import ./story

fn compose_until(edit kept: KeptMorning, step_count: Int) {
  while kept.morning.steps.size < step_count { kept.advance() }
}

fn steps_meddled_at(kept: KeptMorning) -> List<Int> {
  List.filled_by(kept.meddling.size, i => i).filter(i => kept.meddling[i] != Presses {})
}

// An apple before step 2, sprinkles before step 100, and a paper plane before step 260.
fn replay_of_seven() -> KeptMorning {
  var kept = KeptMorning(7)
  compose_until(edit kept, 2)
  kept.provoke(:apple)
  compose_until(edit kept, 100)
  kept.tempt(0)
  compose_until(edit kept, 260)
  kept.provoke(:paper_plane)
  kept.rewound()
}

test "a morning left alone plays as one that keeps nothing" (seed: Seed) {
  expect finished(KeptMorning(seed)).steps == played(seed).steps
}

test "a replay has the same steps, and ends with the same sprinkles" (
  seed: Seed,
  habits: List<Meddling>,
) {
  kept = kept_with(seed, habits)
  again = finished(kept.rewound())
  expect again.steps == kept.morning.steps and again.sprinkle == kept.morning.sprinkle

  var unkept = Morning(seed)
  unkept.advance()
  meddle_until(edit unkept, unkept.plan.length(), habits)
  expect again.steps == unkept.steps
}

test "an early apple makes morning 7 take 101 prods, again and again" {
  var kept = KeptMorning(7)
  expect story.epitaph(finished(kept)).contains("89 prods of the tongue and 3 mishaps")
  kept.advance()
  kept.provoke(:apple)
  for morning in [finished(kept), finished(kept.rewound())] {
    expect story.epitaph(morning).contains("101 prods of the tongue and 4 mishaps")
  }
}

test "meddling in a replay drops what hasn't been composed yet, and nothing else" {
  (step_count, left): (Int, List<Int>) =
    each((2, [2]), (99, [2, 99]), (100, [2, 100]), (101, [2, 100, 101]))
  var kept = replay_of_seven()
  compose_until(edit kept, step_count)
  kept.tempt(11)
  expect steps_meddled_at(kept) == left
  expect kept.meddling[step_count] == Presses { sprinkles: Sprinkles { tooth: 11 } }
  expect finished(kept.rewound()).steps == finished(kept).steps
}

test "a mishap takes over too, but one that's refused leaves no trace and drops nothing" {
  var kept = replay_of_seven()
  compose_until(edit kept, 10)
  kept.provoke(:hiccup)
  expect steps_meddled_at(kept) == [2, 100, 260]
  compose_until(edit kept, 50)
  kept.provoke(:hiccup)
  expect steps_meddled_at(kept) == [2, 50]
}

test "presses within one step are all kept, and the last sprinkle is the one that tempts" {
  var kept = KeptMorning(7)
  kept.advance()
  kept.tempt(0)
  kept.provoke(:sneeze)
  kept.provoke(:apple)
  kept.tempt(1)
  kept.tempt(11)
  expect kept.meddling[2]
    == Presses { sprinkles: Sprinkles { tooth: 11, count: 3 }, mishap: :sneeze }
  expect finished(kept.rewound()).steps.filter_map(step => step.touch).first() == 11
  for _ in 0..30 { kept.tempt(4) }
  expect kept.meddling[2].sprinkles == Sprinkles { tooth: 4, count: 26 }
}

test "a sprinkle after the last step is kept" {
  var kept = KeptMorning(7)
  compose_until(edit kept, 462)
  kept.tempt(3)
  expect finished(kept.rewound()).sprinkle == 3
}
