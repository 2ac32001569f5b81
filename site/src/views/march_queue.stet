// Saving the march takes some seconds, and goes on if the photograph is closed meanwhile. So the
// presses of Save the march wait their turn.
import icons { Icon }
import widgets/toasts
import ../music/recording
import ../player
import ../rules/kept { KeptMorning }
import ./saving

// The mornings whose marches are on their way, in the order pressed. The first is being saved.
var queue: List<KeptMorning> = []

// A morning's number and its meddling settle every step of its march.
fn is_queued(kept: KeptMorning) -> Bool {
  @queue.any(it => it.morning.plan.seed == kept.morning.plan.seed and it.meddling == kept.meddling)
}

// Each press puts the toast back on top of any other.
fn ask_to_save(kept: KeptMorning) {
  if not is_queued(kept) { @queue.push(kept) }
  show_progress.restart()
}

// Emptying the queue stops the save that's under way.
task save_in_turn {
  run while not @queue.is_empty()

  while @queue.first() is some(kept) {
    await saving.save(:march, kept.morning.plan.seed, () => await recording.record(kept))
    _ = @queue.remove(0)  // It stayed until now so that another press for it would add nothing.
  }
}

// The toast goes when this task stops.
task show_progress {
  run while not @queue.is_empty()

  if await toasts.show_with_button("Saving the march…", "Stop", duration: 0s) { @queue.clear() }
}

pub view SaveTheMarch() {
  live is_on_its_way = is_queued(player.kept_morning)

  <button type="button" aria-busy={@is_on_its_way} on.click={ask_to_save(player.kept_morning)}>
    <Icon name={icons.music}/>"Save the march"
  </button>
}
