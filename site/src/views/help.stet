// The keyboard's shortcuts, and the sheet that explains the page.
import icons { Icon }
import widgets/dialog
import widgets/shortcuts { Command }
import ../navigation
import ../player
import ../rules/mishaps { Mishap }
import ./keeping

type Shortcut =
  | play_or_pause
  | mute
  | new_morning
  | copy_link
  | leave_alone
  | take_back
  | provoke(Mishap)

const commands: List<Command<Shortcut>> = [
  Command { id: :play_or_pause, label: "Play or pause", keys: "p" },
  Command { id: :mute, label: "Sound on or off", keys: "m" },
  Command { id: :new_morning, label: "Start a new morning", keys: "n" },
  Command { id: :copy_link, label: "Copy the link", keys: "c" },
  Command { id: :leave_alone, label: "Leave this morning alone", keys: "l" },
  Command { id: :take_back, label: "Take back the last mark", keys: "u" },
  Command { id: :provoke(:apple), label: "Bite an apple", keys: "a" },
  Command { id: :provoke(:sneeze), label: "Bring on a sneeze", keys: "s" },
  Command { id: :provoke(:hiccup), label: "Bring on a hiccup", keys: "h" },
  Command { id: :provoke(:paper_plane), label: "Throw a paper plane", keys: "t" },
]

var listener = shortcuts.Listener()

pub fn press(event: KeyEvent) {
  if event.repeat { return }
  shortcut = @listener.press(event, commands) else return
  match shortcut {
    :play_or_pause => player.play_or_pause()
    :mute => player.toggle_sound()
    :new_morning => navigation.start_another_morning()
    :copy_link => keeping.copy_link()
    :leave_alone => navigation.leave_alone()
    :take_back => keeping.take_back()
    :provoke(mishap) => player.provoke(mishap)
  }
}

pub view Help() {
  var is_open = false

  <button class="icon" aria-label="How it works" on.click={@is_open = true}>
    <Icon name={icons.info}/>
  </button>
  if @is_open {
    <dialog.Dialog class="notes" aria-label="Notes on the model" on.close={@is_open = false}>
      <h2>"Notes on the model"</h2>
      <p>
        "Each tooth is a note, and the tongue plays the tune. The pencil arrows show where it’s "
        "tempted next: the thicker, the likelier."
      </p>
      <p>
        "The tooth that’s marked in red is loose. It goes three cents out of tune for each degree "
        "that it leans, and a hundred cents make a semitone."
      </p>
      <p>
        "Click a tooth to put sprinkles on it. To turn the model, drag it, or Tab to it and use the "
        "arrow keys. You can distract the tongue, but you can’t save the tooth."
      </p>
      <p>
        "The morning keeps your meddling, and plays it again. Over the chapters, a blue stroke marks "
        "sprinkles and a red cross marks a mishap. If you meddle during a replay, you take over, and "
        "what was still to come is dropped."
      </p>
      <p>
        "“Take it back”, the curved arrow, removes the last mark over the chapters, one for each "
        "press. If that mark has already played, the morning goes back to its moment. There’s no redo."
      </p>
      <p>
        "If you took over by accident, take back what you put at that moment, and all that was "
        "dropped comes back. Only the latest takeover that dropped anything is remembered. It isn’t "
        "in the address, so starting over, a new morning, Back, Forward or a reload forgets it."
      </p>
      <p>
        "The address holds it all, so “Copy link” lets a friend hear the same morning. “Leave it "
        "alone” starts over with no meddling, and the browser’s Back brings it back. To take the "
        "sound home, open the photograph and press “Save the march”."
      </p>
      <shortcuts.Sheet commands={commands}/>
      <button type="button" class="close" on.click={@is_open = false}>"Close"</button>
    </dialog.Dialog>
  }
}
