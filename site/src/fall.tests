// Asks whether the tooth can be seen as it falls, and where it lies.
import test_tabs { BrowserTab, css, open_tab, role, wait }
import ./drawing/sketch { Sketch }
import ./drawing/space { Camera }
import ./layouts { Layout, box_around, resized, windows }
import ./model/finale
import ./model/sketches { furthest_orbits }
import ./model/viewpoint { Orbit }
import ./music/speaker { Speaker }
import ./rules/instant { Instant }
import ./rules/mornings { played }
import ./rules/plan { Plan, Seed }
import ./rules/wobble { Side }
import ./visits { FakeSpeaker }

with test_tabs
with Speaker = FakeSpeaker {}

const pop = "Pop. Down the stairs it goes."
const focus_ring = 3.0

// Not at all, and as far as the model goes in each of eight directions.
const drags =
  [-200.0, 0.0, 200.0].flat_map(right => [-200.0, 0.0, 200.0].map(down => (right, down)))

// A morning for each tooth that can be loose, and for each way that it can lean.
const seeds: List<Seed> =
  [4, 5, 6, 7].flat_map(tooth => Side.all.map(side => seed_for(tooth, side)))

fn seed_for(loose: Int, side: Side) -> Seed {
  var seed = 1
  while (Plan(seed).loose, Plan(seed).side) != (loose, side) { seed += 1 }
  seed
}

fn paused_in_the_fall(seed: Seed) -> BrowserTab {
  tab = open_tab("/?morning={seed}")
  tab.set_frame_rate(5)
  tab.click("Skip to Countdown")
  wait(4s)
  tab.click("Pause")
  tab
}

fn turn_model(tab: BrowserTab, drag: (F64, F64)) -> Orbit {
  tab.point_at(css("#model"), 600.0, 300.0)
  tab.pointer_down()
  tab.point_at(css("#model"), 600.0 + drag.0, 300.0 + drag.1)
  tab.pointer_up()
  Orbit {}.dragged(drag.0, drag.1)
}

// Each quarter of a step, from the pop until just before the shutter. The clatters are among them.
fn instants_of_the_fall(seed: Seed) -> List<Instant> {
  morning = played(seed)
  quarters = 4 * (morning.plan.shutter() - morning.plan.pop())
  List.filled_by(quarters, i => Instant(morning, F64(morning.plan.pop()) + F64(i) / 4.0))
}

// The tooth is drawn straight after its shadow.
fn tooth_as_drawn(now: Instant, camera: Camera) -> Sketch {
  var sketch = Sketch { camera }
  finale.draw(edit sketch, now)
  shadow = sketch.marks.find_last_where(it => it is :blur(_, _, _)) else panic("it isn't drawn")
  Sketch { camera, marks: sketch.marks[shadow + 1..] }
}

// The first thing to hide any of the tooth.
fn hindrance(layout: Layout, fall: [Instant], orbit: Orbit, is_still: Bool = false) -> Text? {
  for now in fall {
    tooth = box_around(tooth_as_drawn(now, layout.camera(now, orbit, is_still: is_still)))
    if not layout.holds(tooth, margin: focus_ring) { return "it's off the edge at {now.time}" }
    if layout.parts.find_where(part => part.overlaps(tooth)) is some(i) {
      return "part {i} covers the tooth at {now.time}"
    }
  }

  none
}

test "on a sideways phone nothing covers the fall, and a screen reader is told of it" {
  tab = paused_in_the_fall(7)
  expect hindrance(resized(tab, 667, 320), instants_of_the_fall(7), Orbit {}) == none
  expect tab.texts(role(:status)) == [pop]
}

test "on the smallest sideways phone, nothing covers a leftward fall at any turn" {
  set_time_limit(3m)
  tab = paused_in_the_fall(4)
  orbit = turn_model(tab, each(drags))
  expect hindrance(resized(tab, 568, 270), instants_of_the_fall(4), orbit) == none
}

test "on a desktop, the caption stays on show through the fall" {
  tab = paused_in_the_fall(7)
  expect resized(tab, 1280, 800).parts.size == 3 and tab.is_visible(pop)
}

test "the whole fall is on the canvas and clear of the title and the gauge, in each window" {
  set_time_limit(5m)
  is_still = each(false, true)
  falls = seeds.map(seed => instants_of_the_fall(seed))
  tab = paused_in_the_fall(7)
  var found = List<Text>()
  for (width, height) in windows {
    var layout = resized(tab, width, height)
    layout.parts = tab.bounding_boxes(css(".stage > :not(canvas, .caption)"))
    hindrances = falls.flat_map(fall => {
      furthest_orbits.filter_map(orbit => hindrance(layout, fall, orbit, is_still: is_still))
    })

    if hindrances.first() is some(it) { found.push("{width}x{height}: {it}") }
  }

  expect found.join("\n") == ""
}

// Each turn gets a different morning, and every other one has the camera held still.
test "nothing on the page covers the fall, in each window and at each turn" {
  set_time_limit(3m)
  turn = each(0..drags.size)
  (seed, is_still) = (seeds[turn % seeds.size], turn % 2 == 1)
  fall = instants_of_the_fall(seed)
  tab = paused_in_the_fall(seed)
  tab.set_reduced_motion(is_still)
  orbit = turn_model(tab, drags[turn])
  var found = List<Text>()
  for (width, height) in windows {
    if hindrance(resized(tab, width, height), fall, orbit, is_still: is_still) is some(it) {
      found.push("{width}x{height}: {it}")
    }

    expect tab.texts(role(:status)) == [pop]
  }

  expect found.join("\n") == ""
}
