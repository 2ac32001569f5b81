import icons { Icon }
import ../navigation
import ../playback { Phase }
import ../player
import ../rules/story
import ./help { Help }

table play_label(phase: Phase) -> Str {
  :ready    => "Start the march"
  :playing  => "Pause"
  :paused   => "Carry on"
  :finished => "Play it again"
}

pub view Transport() {
  <div class="transport">
    <button class="primary play" autofocus on.click={player.play_or_pause()}>
      <Icon name={if player.phase == :playing { icons.pause } else { icons.play }}/>
      {play_label(player.phase)}
    </button>
    <button on.click={navigation.start_another_morning()}>
      <Icon name={icons.dices}/>"New morning"
    </button>
    <button
      class="icon"
      aria-label="Mute"
      aria-pressed={player.is_muted}
      on.click={player.toggle_sound()}
    >
      <Icon name={if player.is_muted { icons.volume_x } else { icons.volume_2 }}/>
    </button>
    <Help/>
  </div>
}

// A scale bar of the morning, which fills in as it goes.
pub view Chapters() {
  live plan = player.morning.plan
  live chapters = story.chapters(@plan)
  live step = player.now.step.number

  <nav class="chapters" aria-label="The morning">
    for i, chapter in @chapters {
      end = @chapters.get(i + 1)?.start else @plan.length()
      percent = (100 * (@step - chapter.start) / (end - 1 - chapter.start)).clamp(0, 100)
      <button
        class="plain"
        aria-label="Skip to {chapter.title}"
        aria-current={if chapter.start <= @step < end { "step" } else { "false" }}
        on.click={player.skip_to(chapter.start)}
      >
        <Marks start={chapter.start} end={end}/>
        <span class="bar"><span style.width="{percent}%"></span></span>
        {chapter.title}
      </button>
    }
    <p class="sr-only">{story.tally(player.meddling)}</p>
  </nav>
}

// Pencil marks over one chapter's part of the bar.
view Marks(start: Int, end: Int) {
  // The last chapter also has whatever was pressed after the last step.
  live meddling =
    player.meddling[start..(if end == player.meddling.size - 1 { end + 1 } else { end })]

  <span class="marks">
    for i, presses in @meddling key i {
      percent = 100 * i / (end - start)
      if presses.sprinkles is not none { <span class="sprinkle" style.left="{percent}%"></span> }
      if presses.mishap is not none { <span class="mishap" style.left="{percent}%"></span> }
    }
  </span>
}
