// The ways to interfere with the morning.
import icons { Icon }
import ../player
import ../rules/mishaps { Mishap }
import ../rules/teeth

pub view Sprinkles() {
  <fieldset class="teeth">
    <legend>"Tempt the tongue with sprinkles"</legend>
    for tooth in 0..teeth.count {
      is_loose = tooth == player.now.plan.loose
      <button
        class="plain"
        class.loose={is_loose}
        class.gone={is_loose and player.now.lean() is none}
        class.touched={player.now.step.touch == tooth}
        aria-label="Sprinkle {teeth.full_name(tooth)}"
        aria-pressed={player.now.sprinkle == tooth}
        aria-disabled={player.phase == :finished}
        on.click={player.tempt(tooth)}
      >
        {teeth.name(tooth)}
      </button>
    }
  </fieldset>
}

// A button that was really disabled would lose the keyboard's focus as soon as it was pressed.
pub view Mishaps() {
  <fieldset class="mishaps">
    <legend>"Make matters worse"</legend>
    for mishap in Mishap.all {
      <button
        aria-disabled={not player.morning.has_room_for_mishap()}
        on.click={player.provoke(mishap)}
      >
        match mishap {
          :apple => <Icon name={icons.apple}/>
          :sneeze => <Icon name={icons.wind}/>
          :hiccup => <Icon name={icons.milk}/>
          :paper_plane => <Icon name={icons.send}/>
        }
        {mishap.label}
      </button>
    }
  </fieldset>
}
