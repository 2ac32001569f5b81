import ../rules/mishaps
import ../rules/plan { Seed }
import ../test_helpers/mornings { played }

test "the sneeze blows everyone over, and they're up again when the march goes on" (seed: Seed) {
  morning = played(seed)
  sneeze =
    morning.plan.bookings.first_where(it => it.mishap == :sneeze) else panic("it's always booked")
  during = Instant(morning, F64(sneeze.due + mishaps.strike_age + 2))
  after = Instant(morning, F64(sneeze.due + mishaps.length) - 0.01)
  expect figures(during).all(figure => figure.tilt.abs() > 0.7)
  expect figures(after).all(figure => figure.tilt.abs() < 0.4)
}

test "the queue marks time to the march, and stands still for the countdown" (seed: Seed) {
  morning = played(seed)
  expect queue(Instant(morning, 13.5)).all(child => child.stride.is_near(1.0, 0.001))
  expect queue(Instant(morning, 16.5)).all(child => child.stride.is_near(-1.0, 0.001))
  expect queue(Instant(morning, F64(morning.plan.countdown()) + 1.5))
    .all(child => child.stride == 0.0)
}
