// Asks whether the tooth can be seen as it falls, and where it lies.
import test_tabs { BrowserTab, css, open_tab, role, wait }
import ./drawing/sketch { Sketch }
import ./drawing/space { Camera }
import ./layouts { Layout, box_around, resized }
import ./model/finale
import ./model/viewpoint { Orbit }
import ./music/speaker { Speaker }
import ./rules/instant { Instant }
import ./rules/mornings { played }
import ./rules/plan { Seed }
import ./visits { FakeSpeaker }

with test_tabs
with Speaker = FakeSpeaker {}

const pop = "Pop. Down the stairs it goes."

// Not at all, and as far as the model goes in each of eight directions.
const drags =
  [-200.0, 0.0, 200.0].flat_map(right => [-200.0, 0.0, 200.0].map(down => (right, down)))

fn paused_in_the_fall(seed: Seed) -> BrowserTab {
  tab = open_tab("/?morning={seed}")
  tab.set_frame_rate(5)
  tab.click("Skip to Countdown")
  wait(4s)
  tab.click("Pause")
  tab
}

fn turn_model(tab: BrowserTab, drag: (F64, F64)) -> Orbit {
  tab.point_at(css("#model"), 600.0, 300.0)
  tab.pointer_down()
  tab.point_at(css("#model"), 600.0 + drag.0, 300.0 + drag.1)
  tab.pointer_up()
  Orbit {}.dragged(drag.0, drag.1)
}

// Each quarter of a step, from the pop until just before the shutter. The clatters are among them.
fn instants_of_the_fall(seed: Seed) -> List<Instant> {
  morning = played(seed)
  quarters = 4 * (morning.plan.shutter() - morning.plan.pop())
  List.filled_by(quarters, i => Instant(morning, F64(morning.plan.pop()) + F64(i) / 4.0))
}

// The tooth is drawn straight after its shadow.
fn tooth_as_drawn(now: Instant, camera: Camera) -> Sketch {
  var sketch = Sketch { camera }
  finale.draw(edit sketch, now)
  shadow = sketch.marks.find_last_where(it => it is :blur(_, _, _)) else panic("it isn't drawn")
  Sketch { camera, marks: sketch.marks[shadow + 1..] }
}

// The first thing to hide any of the tooth.
fn hindrance(layout: Layout, fall: [Instant], orbit: Orbit) -> Text? {
  for now in fall {
    tooth = box_around(tooth_as_drawn(now, layout.camera(now, orbit)))
    if layout.parts.find_where(part => part.overlaps(tooth)) is some(i) {
      return "part {i} covers the tooth at {now.time}"
    }
  }

  none
}

test "on a sideways phone nothing covers the fall, and a screen reader is told of it" {
  tab = paused_in_the_fall(7)
  expect hindrance(resized(tab, 667, 320), instants_of_the_fall(7), Orbit {}) == none
  expect tab.texts(role(:status)) == [pop]
}

test "on the smallest sideways phone, nothing covers a leftward fall at any turn" {
  set_time_limit(3m)
  tab = paused_in_the_fall(4)
  orbit = turn_model(tab, each(drags))
  expect hindrance(resized(tab, 568, 270), instants_of_the_fall(4), orbit) == none
}

test "on a desktop, the caption stays on show through the fall" {
  tab = paused_in_the_fall(7)
  expect resized(tab, 1280, 800).parts.size == 3 and tab.is_visible(pop)
}
