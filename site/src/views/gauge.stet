// A detail drawing of the loose tooth against a protractor, with its lean and its sourness.
import ../model/colonnade
import ../player
import ../rules/melody
import ../rules/teeth
import ../rules/temptation
import ../rules/wobble

const tooth_corners = colonnade.incisor
  .map(corner => "{(corner.x * 22.0).to_fixed(1)},{(corner.y * -22.0).to_fixed(1)}")
  .join(" ")

pub view Gauge() {
  <aside class="gauge" aria-label="The loose tooth">
    lean = player.now.lean()
    <svg viewBox="-52 -80 104 86" aria-hidden="true">
      for degrees in -40..=40 by 5 {
        <path
          d={if degrees % 20 == 0 { "M 0 -67 v -10" } else { "M 0 -72 v -5" }}
          transform="rotate({degrees})"
        />
      }
      <polygon class="upright" points={tooth_corners}/>
      if lean is some(degrees) {
        <g class="tooth" transform="rotate({degrees.to_fixed(1)})">
          <path d="M 0 -57 v -20"/>
          <polygon points={tooth_corners}/>
        </g>
      }
      <path class="gum" d="M -30 2 H 30"/>
    </svg>
    <div>
      <h2>"Detail A: “{teeth.name(player.now.plan.loose)}”"</h2>
      if lean is some(degrees) and melody.bend(player.now.step) is some(bends) {
        cents = wobble.partway(bends, player.now.fraction())
        <p><b>"{degrees.abs().to_fixed(1)}°"</b>" of lean"</p>
        <p>
          <b>{cents.abs().to_fixed(0)}</b>if cents < 0.0 { " cents flat" } else { " cents sharp" }
        </p>
      } else {
        <p>"Omitted on site."</p>
        <p>"Now whistles."</p>
      }
      chance = temptation.share(player.now.step.pulls, player.now.plan.loose)
      <p><b>"{(100.0 * chance).to_fixed(0)}%"</b>" tempted"</p>
    </div>
  </aside>
}
