// A moment of the morning, with all that's needed to draw it.
import ./mishaps { Mishap }
import ./morning { Morning, Step }
import ./plan { Plan, Scene }
import ./teeth { Tooth }
import ./wobble

const steps_remembered = 24

pub data Instant {
  plan: Plan,
  time: F64,  // In steps.
  step: Step,
  next: Step,
  recent: List<Step>,  // It ends with `step`.
  sprinkle: Tooth?,
}

// The morning has to have been composed as far as `time`.
pub fn Instant.new(morning: Morning, time: F64) -> Instant {
  number = time.floor().to_int_clamped(0, morning.plan.length() - 1)
  step = morning.steps[number]
  ahead = morning.steps[number + 1..]
  Instant {
    plan: morning.plan,
    time,
    step,
    next: morning.steps[min(number + 1, morning.steps.size - 1)],
    recent: morning.steps[max(0, number - steps_remembered)..=number],
    // The morning is composed a little ahead, so it may have eaten a sprinkle that should still
    // show.
    sprinkle: morning.sprinkle else ahead.filter_map(it => it.sprinkle).last(),
  }
}

pub fn Instant.fraction(self) -> F64 { @time - F64(@step.number) }
pub fn Instant.since(self, step: Int) -> F64 { @time - F64(step) }
pub fn Instant.scene(self) -> Scene { @plan.scene_at(@step.number) }

// The loose tooth's lean in degrees, or none once it has gone.
pub fn Instant.lean(self) -> F64? { wobble.partway(try @step.sway, @fraction()) }

// How long ago this mishap struck, which is negative while it's winding up.
pub fn Instant.since_strike(self, mishap: Mishap) -> F64? {
  underway = try @step.mishap
  if underway.mishap != mishap { return none }
  F64(underway.age - mishaps.strike_age) + @fraction()
}

pub fn Instant.since_touch(self, tooth: Tooth) -> F64? {
  @since((try @recent.last_where(step => step.touch == tooth)).number)
}
