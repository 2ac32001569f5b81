// The sound effects.
import ../rules/mishaps { Mishap }
import ../rules/morning { Step }
import ../rules/plan { Event, Plan, stair_count }
import ./band { Sound }
import ./instruments { Instrument }

pub fn sounds(plan: Plan, step: Step) -> List<Sound> {
  var heard = List<Sound>()
  if step.number == 0 { heard.extend(rattle(:bell, List.filled(9, 90), 0.42)) }
  if plan.event_at(step.number) is some(event) { heard.extend(of_event(event)) }
  if step.mishap is some(underway) {
    heard.extend(of_mishap(underway.mishap, underway.age - mishaps.strike_age))
  }

  heard
}

fn of_event(event: Event) -> List<Sound> {
  match event {
    :count(_) => [Sound { instrument: :knock, pitch: 79, loudness: 0.6 }]
    :pop => [
      Sound { instrument: :cork, pitch: 81 },
      Sound { instrument: :crack, pitch: 92, loudness: 0.5 },
    ]
    :clatter(stair) if stair == stair_count => rattle(:knock, [83, 88, 85, 90, 88], 0.24)
    :clatter(stair) =>
      rattle(:knock, [95 - 2 * stair, 100 - 2 * stair], 0.22 + 0.1 * F64(stair % 2))
    :shutter =>
      rattle(:crack, [110, 99], 0.5) + [Sound { instrument: :gust, pitch: 62, loudness: 0.7 }]
  }
}

fn of_mishap(mishap: Mishap, since_strike: Int) -> List<Sound> {
  match (mishap, since_strike) {
    (:apple, -6) => [Sound { instrument: :whoosh, pitch: 70, length: 6.0, loudness: 1.5 }]
    (:apple, 0) => rattle(:crack, [104, 95, 108, 91, 101, 88, 98, 86], 0.13)
      + [Sound { instrument: :bass_drum, pitch: 38 }]
    (:apple, 3 | 5) => rattle(:crack, [82, 77, 84, 74], 0.15)
    (:sneeze, -9) => [Sound { instrument: :gasp, pitch: 63, length: 2.0 }]
    (:sneeze, -4) => [Sound { instrument: :gasp, pitch: 70, length: 3.0, loudness: 1.3 }]
    (:sneeze, 0) => [
      Sound { instrument: :gust, pitch: 90, length: 2.0 },
      Sound { instrument: :groan, pitch: 60, length: 2.0, delay: 0.5 },
    ]
    (:hiccup, -9 | -7 | -5 | -3) => [
      Sound { instrument: :cork, pitch: 66 + since_strike, loudness: 0.5 },
    ]
    (:hiccup, 0) => [
      Sound { instrument: :yelp, pitch: 82, length: 0.6 },
      Sound { instrument: :crack, pitch: 94, loudness: 0.5, delay: 0.6 },
    ]
    (:hiccup, 2) => [Sound { instrument: :bass_drum, pitch: 40 }]
    (:paper_plane, -10) => [Sound { instrument: :whoosh, pitch: 101, length: 10.0 }]
    (:paper_plane, 0) => [Sound { instrument: :knock, pitch: 76 }]
    else => []
  }
}

// One hit after another, `gap` steps apart, dying away.
fn rattle(instrument: Instrument, pitches: [Int], gap: F64) -> List<Sound> {
  List.filled_by(pitches.size, i => Sound {
    instrument,
    pitch: pitches[i],
    loudness: 0.85.powi(i),
    delay: gap * F64(i),
  })
}
