// Saving the march takes some seconds, and goes on if the photograph is closed meanwhile.
import icons { Icon }
import tasks
import widgets/toasts
import ../music/recording
import ../player
import ../rules/kept { KeptMorning, Presses }
import ../rules/plan { Seed }

// A morning's number and its meddling settle every step of its march.
data March { seed: Seed, meddling: List<Presses> }

var on_their_way: List<March> = []
var presses = 0

fn march_of(kept: KeptMorning) -> March {
  March { seed: kept.morning.plan.seed, meddling: kept.meddling }
}

fn ask_to_save(kept: KeptMorning) {
  @presses += 1
  if @on_their_way.has(march_of(kept)) { return }
  @on_their_way.push(march_of(kept))
  save(kept)
}

action save(march: KeptMorning) {
  queue if running

  is_saved = await tasks.isolated(() => await download(march)) catch _ { false }
  _ = @on_their_way.remove(0)
  if not is_saved {
    toasts.show("The march couldn’t be saved.", kind: :error, duration: 10s)
  }
}

fn download(march: KeptMorning) -> Bool {
  bytes = await recording.record(march) else return false
  Files.download(Files.from_bytes("picture-day-{march.morning.plan.seed}.wav", "audio/wav", bytes))
  true
}

// The toast goes when this task stops. Each press puts it back on top of any other.
task show_progress {
  run while not @on_their_way.is_empty()
  restart on @presses

  if await toasts.show_with_button("Saving the march…", "Stop", duration: 0s) {
    save.stop()
    @on_their_way.clear()
  }
}

pub view SaveTheMarch() {
  live is_on_its_way = @on_their_way.has(march_of(player.kept_morning))

  <button type="button" aria-busy={@is_on_its_way} on.click={ask_to_save(player.kept_morning)}>
    <Icon name={icons.music}/>"Save the march"
  </button>
}
