// The print that lands on the desk after the shutter, and opens when the morning ends.
import browser
import icons { Icon }
import widgets/dialog
import ../drawing/paint { paint }
import ../model/portrait
import ../navigation
import ../player
import ../rules/instant { Instant }
import ../rules/story
import ../rules/teeth
import ./canvases { keep_drawn }
import ./march_queue { SaveTheMarch }
import ./saving

pub view Photograph() {
  if player.now.step.number > player.now.plan.shutter() { <Print/> }
}

view Print() {
  var is_open = false

  task open_at_the_end {
    run while player.phase == :finished

    @is_open = true
  }

  <button class="plain print" aria-label="Look at the photograph" on.click={@is_open = true}>
    <Portrait/>
  </button>
  if @is_open {
    <dialog.Dialog class="album" aria-label="The photograph" on.close={@is_open = false}>
      <Portrait/>
      <p>{story.epitaph(player.morning)}</p>
      <div class="choices">
        <button type="button" on.click={await save()}>
          <Icon name={icons.download}/>"Save the photograph"
        </button>
        <SaveTheMarch/>
        <button type="button" class="primary" on.click={navigation.start_another_morning()}>
          "Next, please!"
        </button>
        <button type="button" autofocus on.click={@is_open = false}>"Close"</button>
      </div>
    </dialog.Dialog>
  }
}

view Portrait() {
  <canvas
    width={portrait.width}
    height={portrait.height}
    role="img"
    aria-label="A school portrait, with a gap where “{teeth.name(player.now.plan.loose)}” was"
    on.mount={await keep_drawn(element, develop)}
  ></canvas>
}

fn develop(pen: CanvasRenderingContext2D) {
  paint(pen, portrait.marks(Instant(player.morning, F64(player.morning.plan.shutter()))))
}

fn save() {
  await saving.save(:photograph, player.seed, () => await fresh_png())
}

// It's developed afresh, since the one on show may have been emptied a moment ago.
fn fresh_png() -> List<u8>? {
  canvas = document.create_element("canvas")
  canvas.width = portrait.width
  canvas.height = portrait.height
  pen = try canvas.get_context("2d", will_read_frequently: true)
  develop(pen)

  // A canvas that can't be painted says nothing, but its corner stays clear of the mount.
  if pen.get_image_data(0, 0, 1, 1).data.list()[3] == 0 { return none }
  picture = try await canvas.blob("image/png")
  (await picture.array_buffer()).list()
}
