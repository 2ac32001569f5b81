// The march, written down as the tongue plays it.
import ../player
import ../rules/melody { Note }
import ../rules/plan { bar, march_start }

const step_width = 13
const margin = 40

// The lowest tooth hangs under the bottom line, as sol does in G major.
fn height_of(tooth: Int) -> Int { 50 - 4 * tooth }
fn position_of(step: Int) -> Int { margin + (step - march_start) * step_width }

pub view Stave() {
  live plan = player.morning.plan
  live latest = player.now.step.number
  live length = F64(position_of(@latest) + margin) + player.now.fraction() * F64(step_width)

  <div class="stave" role="img" aria-label="The march so far, in music notation" tabindex="0">
    <svg width={max(0.0, @length)} height="60">
      for line in 0..5 {
        <line class="rule" x2="100%" y1={height_of(1 + 2 * line)} y2={height_of(1 + 2 * line)}/>
      }
      <text x="6" y="29">"6"</text>
      <text x="6" y="45">"8"</text>
      for step in player.morning.steps[..=@latest] key step.number {
        x = position_of(step.number)
        if step.number > march_start and step.number % bar == 0 {
          <path class="rule" d="M {x - 7} {height_of(9)} V {height_of(1)}"/>
        }
        if melody.note(@plan, step) is some(note) {
          lean = if note.timbre == :sour { @plan.side.sign * step.looseness / 100 } else { 0 }
          <WrittenNote note={note} x={x} lean={lean}/>
        }
      }
    </svg>
    if @latest < march_start {
      <p>"Sound on, please. The march goes here."</p>
    }
  </div>
}

view WrittenNote(note: Note, x: Int, lean: Int) {
  <g
    class="note {note.timbre.name}"
    transform="translate({x} {height_of(note.tooth)}) rotate({lean})"
  >
    if note.tooth == 11 { <path d="M -7 0 H 7"/> }
    if note.timbre == :whistle {
      <path class="head" class.held={note.length > 3} d="M -4.5 0 L 0 -4 L 4.5 0 L 0 4 Z"/>
    } else {
      <ellipse class="head" class.held={note.length > 3} rx="4.2" ry="2.9" transform="rotate(-20)"/>
    }
    if note.tooth < 5 {
      <path d={if note.length == 1 { "M 4 -1 v -23 q 7 7 4 14" } else { "M 4 -1 v -23" }}/>
    } else {
      <path d={if note.length == 1 { "M -4 1 v 23 q 8 -6 6 -13" } else { "M -4 1 v 23" }}/>
    }
    if note.length >= 3 { <circle class="head" cx="9" cy="-1.5" r="0.9"/> }
  </g>
}
