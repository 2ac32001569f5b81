// The morning in words.
import ./instant { Instant }
import ./kept { Presses, TakenBack }
import ./mishaps { Mishap }
import ./morning { Morning }
import ./plan { Plan, bar }
import ./teeth

pub data Chapter { key title: Text, start: Int }

pub fn chapters(plan: Plan) -> List<Chapter> {
  [Chapter { title: "March", start: 0 }]
    + plan.bookings.map(it => Chapter { title: it.mishap.label, start: it.due })
    + [
      Chapter { title: "Obsession", start: plan.obsession() },
      Chapter { title: "Countdown", start: plan.countdown() },
      Chapter { title: "Triumph", start: plan.shutter() },
    ]
}

pub fn tally(meddling: [Presses]) -> Text {
  sprinkles = meddling.sum(presses => presses.sprinkles?.count else 0)
  mishaps = meddling.count(presses => presses.mishap is not none)
  "Meddling: {sprinkles.with_noun("sprinkle", "sprinkles")} and {mishaps.with_noun("mishap", "mishaps")}."
}

pub fn taken_back(taken: TakenBack) -> Text {
  rest = if taken.is_rest_back { " The rest is back." } else { "" }
  match taken.mark.press {
    :sprinkles(tooth) => "Took back the sprinkles on {teeth.full_name(tooth)}.{rest}"
    :mishap(mishap) => "Took back the {mishap.label.lower_ascii()}.{rest}"
  }
}

// The number that the photographer has got to.
pub fn count(now: Instant) -> Int? {
  if now.scene() != :countdown { return none }
  (now.plan.pop() - now.step.number).ceil_div(bar)
}

pub fn caption(now: Instant) -> Text {
  if now.step.mishap is some(underway) {
    return mishap_caption(underway.mishap, underway.age >= mishaps.strike_age)
  }

  loose = teeth.name(now.plan.loose)
  match now.scene() {
    :lining_up => "Picture day. Line up by height, and leave that tooth alone."
    :march if now.step.looseness < 600 => "A prim little march. Only “{loose}” is a tiny bit loose."
    :march if now.step.looseness < 1200 =>
      "The tongue is just checking on “{loose}”. Just once more."
    :march => "Everyone pretends not to have noticed “{loose}”."
    :obsession => "The tongue can think of nothing but “{loose}”."
    :countdown if count(now) == 3 => "“Big smile now! Three…”"
    :countdown if count(now) == 2 => "“Big smile now! Three… two…”"
    :countdown => "“Big smile now! Three… two… one…”"
    :drop => "Pop. Down the stairs it goes."
    :photograph => "Click. That one’s going on the fridge."
    :triumph => "The march returns in triumph, with a whistle where “{loose}” used to be."
  }
}

table mishap_caption(mishap: Mishap, has_struck: Bool) -> Str {
  :apple       | false => "Somebody has packed an apple."
  :apple       | true  => "Crunch. That didn’t help."
  :sneeze      | false => "Chalk dust. Ah… ah…"
  :sneeze      | true  => "Choo! Bless you."
  :hiccup      | false => "That milk went down rather fast."
  :hiccup      | true  => "Hic! Pardon."
  :paper_plane | false => "Somebody in the queue is getting bored."
  :paper_plane | true  => "Tock. A direct hit."
}

// What's written under the photograph. The morning has to have reached the pop.
pub fn epitaph(morning: Morning) -> Text {
  loose = morning.plan.loose
  before_pop = morning.steps[..morning.plan.pop()]
  touches = before_pop.count(step => step.touch == loose)
  strikes = before_pop.count(step => step.mishap?.is_striking() == true)
  "It took {touches} prods of the tongue and {strikes} mishaps to shift “{teeth.name(loose)}”."
}
