// Asks whether the tooth can be seen as it falls, and where it lies.
import test_tabs { BoundingBox, BrowserTab, becomes_true, css, role, wait }
import ./drawing/sketch { Sketch }
import ./drawing/space { pixel, spread }
import ./model/finale
import ./model/viewpoint { Orbit }
import ./music/speaker { Speaker }
import ./rules/instant { Instant }
import ./rules/plan { Plan, Seed }
import ./rules/wobble { Side }
import ./test_helpers/layouts { Layout, box_around, corners_in, expect_no_faults, settled, windows }
import ./test_helpers/mornings { played }
import ./test_helpers/sketches { furthest_orbits, opacity_at }
import ./test_helpers/visits { FakeSpeaker, open_morning_seven, open_page }

with test_tabs
with Speaker = FakeSpeaker {}

const pop = "Pop. Down the stairs it goes."
const focus_ring = 3.0  // It runs around the inside of the canvas.

// Not at all, and as far as the model goes in each of eight directions.
const drags =
  [-200.0, 0.0, 200.0].flat_map(right => [-200.0, 0.0, 200.0].map(down => (right, down)))

// A morning for each tooth that can be loose, and for each way that it can lean.
const seeds: List<Seed> =
  [4, 5, 6, 7].flat_map(tooth => Side.all.map(side => seed_for(tooth, side)))

fn seed_for(loose: Int, side: Side) -> Seed {
  var seed = 1
  while (Plan(seed).loose, Plan(seed).side) != (loose, side) { seed += 1 }
  seed
}

fn paused_in_the_fall(seed: Seed) -> BrowserTab {
  tab = open_page("/?morning={seed}")
  tab.click("Skip to Countdown")
  wait(4s)
  tab.click("Pause")
  tab
}

fn turn_model(tab: BrowserTab, drag: (F64, F64)) -> Orbit {
  if drag == (0.0, 0.0) { return Orbit {} }  // That would be a click, which ends a pause.
  tab.point_at(css("#model"), 600.0, 300.0)
  tab.pointer_down()
  tab.point_at(css("#model"), 600.0 + drag.0, 300.0 + drag.1)
  tab.pointer_up()
  Orbit {}.dragged(drag.0, drag.1)
}

// Each quarter of a step, from the pop until just before the shutter. The clatters are among them.
fn instants_of_the_fall(seed: Seed) -> List<Instant> {
  morning = played(seed)
  quarters = 4 * (morning.plan.shutter() - morning.plan.pop())
  List.filled_by(quarters, i => Instant(morning, F64(morning.plan.pop()) + F64(i) / 4.0))
}

// The tooth is drawn straight after its shadow, and before the flash, which fills the canvas.
fn tooth_as_drawn(layout: Layout, now: Instant, orbit: Orbit, is_still: Bool) -> Sketch {
  camera = layout.camera(now, orbit, is_still: is_still)
  var sketch = Sketch { camera }
  finale.draw(edit sketch, now, overhangs: layout.overhangs)
  shadow = sketch.marks.find_last_where(it => it is :blur(_, _, _)) else panic("it isn't drawn")
  flash =
    sketch.marks.find_where(it => it is :shape(corners, _, _) and corners[0] == pixel(0.0, 0.0))
  Sketch { camera, marks: sketch.marks[shadow + 1..(flash else sketch.marks.size)] }
}

// The first thing to hide any of the tooth.
fn hindrance(layout: Layout, fall: [Instant], orbit: Orbit, is_still: Bool = false) -> Text? {
  for now in fall {
    tooth = box_around(corners_in(tooth_as_drawn(layout, now, orbit, is_still)))
    if not layout.holds(tooth, margin: focus_ring) { return "it's off the edge at {now.time}" }
    if layout.parts.find_where(part => part.overlaps(tooth)) is some(i) {
      return "part {i} covers the tooth at {now.time}"
    }
  }

  none
}

test "on a sideways phone nothing covers the fall, and a screen reader is told of it" {
  tab = paused_in_the_fall(7)
  tab.resize(667, 320)
  expect hindrance(settled(tab), instants_of_the_fall(7), Orbit {}) == none
  expect tab.texts(role(:status)) == [pop]
}

test "on the smallest sideways phone, nothing covers a leftward fall at any turn" {
  set_time_limit(3m)
  tab = paused_in_the_fall(4)
  orbit = turn_model(tab, each(drags))
  tab.resize(568, 270)
  expect hindrance(settled(tab), instants_of_the_fall(4), orbit) == none
}

test "on a desktop or an upright phone, the caption has room to stay through the fall" {
  (width, height) = each((1280, 800), (390, 664))
  tab = paused_in_the_fall(7)
  tab.resize(width, height)
  expect settled(tab).holds(tab.bounding_box(css(".caption", text: pop)))
}

test "a caption that was left out is back for the shutter" {
  tab = paused_in_the_fall(7)
  _ = turn_model(tab, (0.0, 200.0))
  tab.resize(667, 320, pixel_ratio: each(1.0, 3.0))
  expect settled(tab).parts.size == 2
  tab.click("Carry on")
  expect becomes_true(3s, () => tab.texts(role(:status)) != [pop])
  expect Layout(tab).holds(tab.bounding_box(css(".caption")))
}

test "on an upright phone, the leap is painted just where these tests take it to be" {
  tab = open_morning_seven()
  tab.resize(375, 553, pixel_ratio: each(1.0, 3.0))
  tab.click("Skip to Countdown")
  wait(3400ms)
  tab.set_frame_rate(50)
  expect becomes_true(1s, () => tab.texts(role(:status)) == [pop])
  wait(380ms)

  // That's two steps, so it's at the top of its leap. It has plain card under its name.
  tooth = tooth_as_drawn(Layout(tab), Instant(played(7), 320.0), Orbit {}, false)
  some(:words(_, name, _, down, _)) = tooth.marks.last() else panic("it has no name")
  patch = name + down * 0.85
  color = tab.color_at(css("#model"), patch.x, patch.y)
  expect color.a == 255 and color.g > 200
}

test "the whole fall is on the canvas and clear of the title and the gauge, in each window" {
  set_time_limit(5m)
  is_still = each(false, true)
  falls = seeds.map(seed => instants_of_the_fall(seed))
  tab = paused_in_the_fall(7)
  expect_no_faults(tab, windows, _ => {
    var layout = settled(tab)
    layout.parts = tab.bounding_boxes(css(".stage > :not(canvas, .caption)"))
    falls.flat_map(fall => {
      furthest_orbits.filter_map(orbit => hindrance(layout, fall, orbit, is_still: is_still))
    })
  })
}

// Each turn gets a different morning, and every other one has the camera held still.
test "nothing on the page covers the fall, in each window and at each turn" {
  set_time_limit(3m)
  turn = each(0..drags.size)
  (seed, is_still) = (seeds[turn % seeds.size], turn % 2 == 1)
  fall = instants_of_the_fall(seed)
  tab = paused_in_the_fall(seed)
  tab.set_reduced_motion(is_still)
  orbit = turn_model(tab, drags[turn])
  expect_no_faults(tab, windows, _ => {
    layout = settled(tab)
    expect tab.texts(role(:status)) == [pop]
    if hindrance(layout, fall, orbit, is_still: is_still) is some(it) { [it] } else { [] }
  })
}

// How much of the tooth is on the canvas with nothing over it, from 0 to 1.
fn share_showing(layout: Layout, now: Instant, is_still: Bool) -> F64 {
  tooth = tooth_as_drawn(layout, now, Orbit {}, is_still)
  box = box_around(corners_in(tooth))
  specks = spread(box.x, box.x + box.width, 20)
    .flat_map(x => spread(box.y, box.y + box.height, 20).map(y => pixel(x, y)))
    .filter(place => tooth.covers(place))
    .map(place => BoundingBox { x: place.x, y: place.y, width: 0.1, height: 0.1 })
  showing = specks.count(it => layout.holds(it) and not layout.parts.any(part => part.overlaps(it)))
  F64(showing) / F64(specks.size)
}

test "on a sideways phone, the triumph shows its whole caption and half of the fallen tooth" {
  (width, height) = each((667, 320), (568, 270))
  tab = open_morning_seven()
  tab.resize(width, height)
  tab.click("Skip to Triumph")
  wait(6s)
  caption = css(".caption", showing: "The march returns in triumph")
  expect Layout(tab).holds(tab.bounding_box(caption)) and not tab.overflows_horizontally(caption)
  expect share_showing(Layout(tab), Instant(played(7), 361.0), false) >= 0.5
}

// The print goes on landing through a pause, so it can be down while the camera is still close.
test "once there's a print, half of any fallen tooth shows past either caption, in each window" {
  set_time_limit(3m)
  (time, steps) = each((800ms, 1), (3s, 15))
  lying = seeds.map(seed => Instant(played(seed), F64(Plan(seed).shutter() + steps)))
  tab = open_morning_seven()
  tab.click("Skip to Triumph")
  wait(time)
  tab.click("Pause")
  expect_no_faults(tab, windows, _ => {
    layout = settled(tab)
    expect tab.count(css(".print")) == 1 and layout.holds(tab.bounding_box(css(".caption")))
    shares =
      lying.flat_map(now => [false, true].map(is_still => share_showing(layout, now, is_still)))
    shares.filter(share => share < 0.5).map(share => "{share.to_fixed(2)} shows")
  })
}

// The first thing to hide any of the slip that says "Pop!", which is drawn just before its word.
fn hindrance_to_pop(layout: Layout, fall: [Instant], orbit: Orbit, is_still: Bool) -> Text? {
  for now in fall[1..24] {
    var sketch = Sketch { camera: layout.camera(now, orbit, is_still: is_still) }
    finale.draw(edit sketch, now, overhangs: layout.overhangs)
    [_, :shape(corners, _, _), :words(text, _, _, _, _), ..] = sketch.marks else panic("no slip")
    expect text == "Pop!"
    slip = box_around(corners)
    if not layout.holds(slip) { return "it's off the edge at {now.time}" }
    if layout.parts.find_where(part => part.overlaps(slip)) is some(i) {
      return "part {i} covers it at {now.time}"
    }

    // When the model is turned, the tooth may fly past in front of it.
    if orbit != Orbit {} { continue }
    (word, tooth) = (sketch.marks[2], tooth_as_drawn(layout, now, orbit, is_still))
    if corners_in(tooth).any(it => opacity_at(word, it) > 0.0) {
      return "the tooth covers it at {now.time}"
    }
  }

  none
}

test "“Pop!” is whole, for each loose tooth, in each window and at each turn" {
  set_time_limit(5m)
  falls = seeds.map(seed => instants_of_the_fall(seed))
  tab = paused_in_the_fall(7)
  expect_no_faults(tab, windows, _ => {
    layout = settled(tab)
    [false, true].flat_map(is_still => falls.flat_map(fall => {
      furthest_orbits.filter_map(orbit => hindrance_to_pop(layout, fall, orbit, is_still))
    }))
  })
}

test "on an upright phone, “Pop!” is painted under the title, and not behind it" {
  tab = open_morning_seven()
  tab.resize(375, 553, pixel_ratio: each(1.0, 3.0))
  tab.click("Skip to Countdown")
  wait(4200ms)
  layout = Layout(tab)
  var sketch = Sketch { camera: layout.camera(Instant(played(7), 321.0), Orbit {}) }
  finale.draw(edit sketch, Instant(played(7), 321.0), overhangs: layout.overhangs)
  :words(_, middle, _, down, _) = sketch.marks[2] else panic("it has no word")

  // There's plain card above the word and below it.
  for patch in [middle - down * 0.55, middle + down * 0.55] {
    color = tab.color_at(css("#model"), patch.x, patch.y)
    expect color.a == 255 and color.g > 200 and patch.y > layout.overhangs[0].bottom
  }
}
