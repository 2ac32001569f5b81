// The print that lands on the desk after the shutter, and opens when the morning ends.
import browser
import icons { Icon }
import tasks
import widgets/dialog
import widgets/toasts
import ../drawing/paint { paint }
import ../model/portrait
import ../navigation
import ../player
import ../rules/instant { Instant }
import ../rules/story
import ../rules/teeth
import ./canvases { keep_drawn }
import ./saving { SaveTheMarch }

pub view Photograph() {
  if player.now.step.number > player.now.plan.shutter() { <Print/> }
}

view Print() {
  var is_open = false

  task open_at_the_end {
    run while player.phase == :finished

    @is_open = true
  }

  <button class="plain print" aria-label="Look at the photograph" on.click={@is_open = true}>
    <Portrait/>
  </button>
  if @is_open {
    <dialog.Dialog class="album" aria-label="The photograph" on.close={@is_open = false}>
      <Portrait/>
      <p>{story.epitaph(player.morning)}</p>
      <div class="choices">
        <button type="button" on.click={await save()}>
          <Icon name={icons.download}/>"Save the photograph"
        </button>
        <SaveTheMarch/>
        <button type="button" class="primary" on.click={navigation.start_another_morning()}>
          "Next, please!"
        </button>
        <button type="button" autofocus on.click={@is_open = false}>"Close"</button>
      </div>
    </dialog.Dialog>
  }
}

view Portrait() {
  <canvas
    width={portrait.width}
    height={portrait.height}
    role="img"
    aria-label="A school portrait, with a gap where “{teeth.name(player.now.plan.loose)}” was"
    on.mount={await keep_drawn(element, develop)}
  ></canvas>
}

fn develop(pen: CanvasRenderingContext2D) {
  paint(pen, portrait.marks(Instant(player.morning, F64(player.morning.plan.shutter()))))
}

fn save() {
  is_saved = await tasks.isolated(() => await download()) catch _ { false }
  if not is_saved {
    toasts.show("The photograph couldn’t be saved.", kind: :error, duration: 10s)
  }
}

// It's developed afresh, since the one on show may have been emptied a moment ago.
fn download() -> Bool {
  name = "picture-day-{player.morning.plan.seed}.png"
  canvas = document.create_element("canvas")
  canvas.width = portrait.width
  canvas.height = portrait.height
  pen = canvas.get_context("2d", will_read_frequently: true) else return false
  develop(pen)

  // A canvas that can't be painted says nothing, but its corner stays clear of the mount.
  if pen.get_image_data(0, 0, 1, 1).data.list()[3] == 0 { return false }
  picture = await canvas.blob("image/png") else return false
  Files.download(Files.from_bytes(name, "image/png", (await picture.array_buffer()).list()))
  true
}
