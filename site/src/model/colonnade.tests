import ../rules/melody
import ../rules/plan { Seed }
import ../rules/wobble
import ../test_helpers/mornings { played }

test "the loose tooth is drawn leaning a degree for every three cents that it's bent" (seed: Seed) {
  morning = played(seed)
  for tenths in 0..10 * morning.plan.pop() by 17 {
    now = Instant(morning, F64(tenths) / 10.0)
    frame = stance(now, now.plan.loose) else panic("the tooth has gone too soon")
    degrees = frame.up.y.acos().to_degrees().copysign(frame.up.dot(socket(now.plan.loose).right))
    bends = melody.bend(now.step) else panic("the sourness has gone too soon")
    expect wobble.partway(bends, now.fraction()).is_near(3.0 * degrees, 0.001)
  }
}

test "the other teeth stay upright, and only the loose one leaves the row" (seed: Seed) {
  morning = played(seed)
  before = Instant(morning, F64(morning.plan.pop()) - 0.01)
  after = Instant(morning, F64(morning.plan.pop()))
  for tooth in 0..teeth.count {
    is_loose = tooth == morning.plan.loose
    expect (stance(before, tooth)?.up == space.up(1.0)) != is_loose
    expect (stance(after, tooth) is none) == is_loose
  }
}
