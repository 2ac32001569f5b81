// Saving the march takes some seconds, and goes on if the photograph is closed meanwhile.
import icons { Icon }
import tasks
import widgets/toasts
import ../music/recording
import ../player
import ../rules/kept { KeptMorning }

action save(march: KeptMorning) {
  skip if running

  is_saved = await tasks.isolated(() => await download(march)) catch _ { false }
  if not is_saved {
    toasts.show("The march couldn’t be saved.", kind: :error, duration: 10s)
  }
}

fn download(march: KeptMorning) -> Bool {
  bytes = await recording.record(march) else return false
  Files.download(Files.from_bytes("picture-day-{march.morning.plan.seed}.wav", "audio/wav", bytes))
  true
}

// The toast goes when this task stops.
task show_progress {
  run while save.running

  if await toasts.show_with_button("Saving the march…", "Stop", duration: 0s) { save.stop() }
}

pub view SaveTheMarch() {
  <button type="button" aria-busy={save.running} on.click={save(player.kept_morning)}>
    <Icon name={icons.music}/>"Save the march"
  </button>
}
