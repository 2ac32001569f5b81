import ../test_helpers/mornings { Habit, kept_with, meddle_until, played }
import ./shorthand
import ./story

fn steps_meddled_at(kept: KeptMorning) -> List<Int> {
  List.filled_by(kept.meddling.size, i => i).filter(i => kept.meddling[i] != Presses {})
}

// An apple before step 2, sprinkles before step 100, and a paper plane before step 260.
fn replay_of_seven() -> KeptMorning {
  var kept = KeptMorning(7)
  kept.compose_until(2)
  kept.provoke(:apple)
  kept.compose_until(100)
  kept.tempt(0)
  kept.compose_until(260)
  kept.provoke(:paper_plane)
  kept.rewound()
}

test "a morning left alone plays as one that keeps nothing" (seed: Seed) {
  expect finished(KeptMorning(seed)).steps == played(seed).steps
}

test "a replay has the same steps, and ends with the same sprinkles" (
  seed: Seed,
  habits: List<Habit>,
) {
  kept = kept_with(seed, habits)
  again = finished(kept.rewound())
  expect again.steps == kept.morning.steps and again.sprinkle == kept.morning.sprinkle

  var unkept = Morning(seed)
  unkept.advance()
  meddle_until(edit unkept, unkept.plan.length(), habits)
  expect again.steps == unkept.steps
}

test "an early apple makes morning 7 take 101 prods, again and again" {
  var kept = KeptMorning(7)
  expect story.epitaph(finished(kept)).contains("89 prods of the tongue and 3 mishaps")
  kept.advance()
  kept.provoke(:apple)
  for morning in [finished(kept), finished(kept.rewound())] {
    expect story.epitaph(morning).contains("101 prods of the tongue and 4 mishaps")
  }
}

test "meddling in a replay drops what hasn't been composed yet, and nothing else" {
  (step_count, left): (Int, List<Int>) =
    each((2, [2]), (99, [2, 99]), (100, [2, 100]), (101, [2, 100, 101]))
  var kept = replay_of_seven()
  kept.compose_until(step_count)
  kept.tempt(11)
  expect steps_meddled_at(kept) == left
  expect kept.meddling[step_count] == Presses { sprinkles: Sprinkles { tooth: 11 } }
  expect finished(kept.rewound()).steps == finished(kept).steps
}

test "a mishap takes over too, but one that's refused leaves no trace and drops nothing" {
  var kept = replay_of_seven()
  kept.compose_until(10)
  kept.provoke(:hiccup)
  expect steps_meddled_at(kept) == [2, 100, 260]
  kept.compose_until(50)
  kept.provoke(:hiccup)
  expect steps_meddled_at(kept) == [2, 50]
}

test "presses within one step are all kept, and the last sprinkle is the one that tempts" {
  var kept = KeptMorning(7)
  kept.advance()
  kept.tempt(0)
  kept.provoke(:sneeze)
  kept.provoke(:apple)
  kept.tempt(1)
  kept.tempt(11)
  expect kept.meddling[2]
    == Presses { sprinkles: Sprinkles { tooth: 11, count: 3 }, mishap: :sneeze }
  expect finished(kept.rewound()).steps.filter_map(step => step.touch).first() == 11
  for _ in 0..30 { kept.tempt(4) }
  expect kept.meddling[2].sprinkles == Sprinkles { tooth: 4, count: 26 }
}

test "a sprinkle after the last step is kept" {
  var kept = KeptMorning(7)
  kept.compose_until(462)
  kept.tempt(3)
  expect finished(kept.rewound()).sprinkle == 3
}

test "the marks go from the latest, a mishap before its sprinkles, and shared sprinkles together" {
  var kept = shorthand.read(7, "2w98aC160lz202f") else panic("it's a good one")
  kept.compose_until(each(2, 100, 101, 260, 261, 462))
  for (step, press, left) in [
    (462, Press.sprinkles(5), "2w98aC160lz"),
    (260, Press.mishap(:paper_plane), "2w98aC160l"),
    (260, Press.sprinkles(11), "2w98aC"),
    (100, Press.sprinkles(0), "2w"),
    (2, Press.mishap(:apple), ""),
  ] {
    expect kept.last_mark() == ChapterMark { step, press }
    expect kept.take_back() == TakenBack { mark: ChapterMark { step, press }, is_rest_back: false }
    expect shorthand.write(kept.meddling) == left
  }

  expect kept.last_mark() is none
  expect kept.take_back() is none
  expect finished(kept).steps == played(7).steps
}

test "what's left after taking back has an address, and plays as that address does" (
  seed: Seed,
  habits: List<Habit>,
  step_count: u8,
  presses: u8,
) {
  var kept = kept_with(seed, habits).rewound()
  kept.compose_until(min(2 * Int(step_count), kept.morning.plan.length()))
  for _ in 0..=presses % 8 { _ = kept.take_back() }
  opened = if kept.is_left_alone() {
    KeptMorning(seed)
  } else {
    shorthand.read(seed, shorthand.write(kept.meddling)) else panic("it can't be read")
  }

  expect finished(kept).steps == finished(opened).steps
}

test "sprinkles stay on their tooth when their moment's mishap goes, and the next press spares them" {
  var kept = KeptMorning(7)
  kept.advance()
  kept.tempt(11)
  kept.provoke(:apple)
  kept.compose_until(each(2, 3, 40))
  _ = kept.take_back()
  expect kept.morning.sprinkle == 11 and kept.morning.has_room_for_mishap()
  kept.provoke(:sneeze)
  expect shorthand.write(kept.meddling) == "2lx"
}

test "taking back in a replay leaves what's still to come open to being taken over" {
  var kept = replay_of_seven()
  kept.compose_until(100)
  _ = kept.take_back()
  expect steps_meddled_at(kept) == [2, 100] and kept.morning.sprinkle is none
  kept.tempt(11)
  expect kept.meddling[100].sprinkles == Sprinkles { tooth: 11 }
}

type Move = wait(u8) | replay_until(u8) | press(Press) | take_back

// A slow model of the marks, in order. `dropped` has the latest takeover's moment, and what it
// lost.
data Pencil { marks: List<ChapterMark>, dropped: (Size, List<ChapterMark>)? = none }

fn marks_in(meddling: [Presses]) -> List<ChapterMark> {
  var marks = List<ChapterMark>()
  for step, presses in meddling {
    if presses.sprinkles is some(it) {
      marks.push(ChapterMark { step, press: :sprinkles(it.tooth) })
    }

    if presses.mishap is some(it) { marks.push(ChapterMark { step, press: :mishap(it) }) }
  }

  marks
}

fn Pencil.press(edit self, mark: ChapterMark, first_to_come: Int) {
  lost = @marks.filter(it => it.step >= first_to_come)
  if not lost.is_empty() { @dropped = (mark.step, lost) }
  @marks.retain(it => it.step < first_to_come)
  if mark.press is :sprinkles(_) {
    @marks.retain(it => it.step != mark.step or it.press is :mishap(_))
  }

  @marks.push(mark)
  @marks.sort_by(it => (it.step, it.press is :mishap(_)))
}

fn Pencil.take_back(edit self) {
  gone = @marks.pop() else return
  (moment, lost) = @dropped else return
  if gone.step != moment or @marks.any(it => it.step == moment) { return }
  @marks.extend(lost)
  @dropped = none
}

test "through any presses, replays and takings back, the marks are those of a plain list" (
  seed: Seed,
  habits: List<Habit>,
  moves: List<Move>,
) {
  // Only a few marks are left, so that taking back gets as far as the takeovers.
  var meddling = kept_with(seed, habits).meddling
  for step in 0..meddling.size {
    if step > 4 and step % 64 != 0 { meddling[step] = Presses {} }
  }

  var kept = KeptMorning.of(seed, meddling) else KeptMorning(seed)
  var pencil = Pencil { marks: marks_in(kept.meddling) }
  for move in moves + List.filled(4, Move.take_back) {
    kept.compose_until(2)
    (moment, length) = (kept.morning.steps.size, kept.morning.plan.length())
    match move {
      :wait(steps) => kept.compose_until(min(moment + Int(steps), length))
      :replay_until(step_count) => {
        kept = kept.rewound()
        kept.compose_until(step_count)
      }
      :press(press) => {
        if press is :sprinkles(_) or kept.morning.has_room_for_mishap() {
          pencil.press(
            ChapterMark { step: moment, press },
            moment + (if kept.is_caught_up { 1 } else { 0 }),
          )
        }

        match press {
          :sprinkles(tooth) => kept.tempt(tooth)
          :mishap(mishap) => kept.provoke(mishap)
        }
      }
      :take_back => {
        pencil.take_back()
        _ = kept.take_back()
      }
    }

    expect marks_in(kept.meddling) == pencil.marks
  }

  opened = KeptMorning.of(seed, kept.meddling) else panic("no viewer could have done it")
  expect finished(kept).steps == finished(opened).steps
}

test "the rest comes back with the last of its takeover's presses, and can be taken over again" {
  var kept = replay_of_seven()
  kept.compose_until(260)
  for _ in 0..2 {
    kept.tempt(11)
    kept.provoke(:sneeze)
    kept.tempt(4)
    expect kept.take_back()?.is_rest_back == false
    expect shorthand.write(kept.meddling) == "2w98a160eB"
    expect kept.take_back()?.is_rest_back == true
    expect shorthand.write(kept.meddling) == "2w98a160z"
  }
}
