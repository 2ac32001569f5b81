import ../rules/mornings { played }
import ./sketches { words_on }

test "the photograph shows every tooth but the one that dropped" {
  morning = played(7)
  sketch = Sketch { camera: head_on, marks: marks(Instant(morning, F64(morning.plan.shutter()))) }
  expect words_on(sketch).sorted().join(" ")
    == "Picture day, morning no. 7 do do fa la la re re sol sol ti ti"
}
