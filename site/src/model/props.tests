import ../rules/mishaps { strike_age }
import ../rules/plan { Seed }
import ../test_helpers/mornings { played }
import ../test_helpers/sketches { blank_sketch, words_on }

fn drawn(now: Instant) -> Sketch {
  var sketch = blank_sketch()
  draw(edit sketch, now)
  sketch
}

table noise_of(mishap: Mishap) -> Text {
  :apple       => "Crunch!"
  :sneeze      => "Choo!"
  :hiccup      => "Hic!"
  :paper_plane => "Tock!"
}

test "each mishap is seen to strike in the step that it loosens the tooth, and then clears off" (
  seed: Seed,
) {
  morning = played(seed)
  for booking in morning.plan.bookings {
    strike = booking.due + strike_age
    expect morning.steps[strike].looseness > morning.steps[strike - 1].looseness + 50
    expect not words_on(drawn(Instant(morning, F64(strike) - 0.1))).has(noise_of(booking.mishap))
    expect words_on(drawn(Instant(morning, F64(strike) + 0.1))) == [noise_of(booking.mishap)]
    expect drawn(Instant(morning, F64(strike) + 6.0)).marks.is_empty()
  }
}

expect (plane_at(up(2.0), 0.0) - up(2.0)).length() < 0.001
