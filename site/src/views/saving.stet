// How the photograph and the march each become a file.
import tasks
import widgets/toasts
import ../rules/plan { Seed }

pub table Keepsake | extension: Str | media_type: Str {
  photograph       | "png"          | "image/png"
  march            | "wav"          | "audio/wav"
}

// Downloads what `make` gives. If that's none, or it fails or panics, the viewer is told.
pub fn save<E: Copy>(keepsake: Keepsake, seed: Seed, make: concurrent fn() -> List<u8>? fails E) {
  name = "picture-day-{seed}.{keepsake.extension}"
  is_saved = await tasks.isolated(() => {
    bytes = await make() else return false
    Files.download(Files.from_bytes(name, keepsake.media_type, bytes))
    true
  }) catch _ {
    false
  }

  if not is_saved {
    toasts.show("The {keepsake.name} couldn’t be saved.", kind: :error, duration: 10s)
  }
}
