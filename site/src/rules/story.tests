import ../test_helpers/mornings { played }
import ./plan { Seed }

test "the count that's shown is the one that the photographer has just called" (seed: Seed) {
  morning = played(seed)
  var called: Int? = none
  for step in 0..morning.plan.length() {
    if morning.plan.event_at(step) is some(:count(number)) { called = number }
    if morning.plan.event_at(step) == :pop { called = none }
    expect count(Instant(morning, F64(step) + 0.5)) == called
  }
}

test "in morning 7, the march's caption keeps up with the loosening tooth" {
  morning = played(7)
  for (first, last, words) in [
    (12, 89, "A prim little march. Only “mi” is a tiny bit loose."),
    (108, 137, "The tongue is just checking on “mi”. Just once more."),
    (150, 155, "Crunch. That didn’t help."),
    (156, 233, "Everyone pretends not to have noticed “mi”."),
  ] {
    for step in first - 1..=last + 1 {
      expect (caption(Instant(morning, F64(step))) == words) == (first <= step <= last)
    }
  }
}

test "the chapters are in order" (seed: Seed) {
  starts = chapters(Plan(seed)).map(chapter => chapter.start)
  expect starts.size == 7 and starts == starts.sorted()
}

test "the epitaph counts a mishap that the viewer brought on" {
  var morning = Morning(7)
  morning.provoke(:hiccup)
  while not morning.is_complete() { morning.advance() }
  expect epitaph(morning).ends_with("and 4 mishaps to shift “mi”.")
}
