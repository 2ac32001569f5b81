import ../test_helpers/mornings { played }
import ./plan { Seed }

test "the count that's shown is the one that the photographer has just called" (seed: Seed) {
  morning = played(seed)
  var called: Int? = none
  for step in 0..morning.plan.length() {
    if morning.plan.event_at(step) is some(:count(number)) { called = number }
    if morning.plan.event_at(step) == :pop { called = none }
    expect count(Instant(morning, F64(step) + 0.5)) == called
  }
}

test "the chapters are in order" (seed: Seed) {
  starts = chapters(Plan(seed)).map(chapter => chapter.start)
  expect starts.size == 7 and starts == starts.sorted()
}

test "the epitaph counts a mishap that the viewer brought on" {
  var morning = Morning(7)
  morning.provoke(:hiccup)
  while not morning.is_complete() { morning.advance() }
  expect epitaph(morning).ends_with("and 4 mishaps to shift “mi”.")
}
