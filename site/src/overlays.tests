// Asks what the page lays over the canvas while the tongue plays.
import test_tabs { BoundingBox, BrowserTab, css, wait }
import ./drawing/color { card }
import ./drawing/sketch { Sketch }
import ./drawing/space { Camera }
import ./model/colonnade
import ./model/crowd
import ./model/finale
import ./model/scene
import ./model/viewpoint { Orbit }
import ./music/speaker { Speaker }
import ./rules/instant { Instant }
import ./rules/teeth { Tooth }
import ./test_helpers/layouts { Layout, box_around, corners_in, expect_no_faults, windows }
import ./test_helpers/mornings { played }
import ./test_helpers/sketches { block_around, furthest_orbits }
import ./test_helpers/visits { FakeSpeaker, open_morning_seven, open_photograph }

with test_tabs
with Speaker = FakeSpeaker {}

// A square about as wide as a tooth, around its crown and the place where it's touched.
fn crown_box(tooth: Tooth, camera: Camera) -> BoundingBox {
  middle = camera.project(colonnade.socket(tooth).at(0.0, 2.3, 0.35))
  half = 0.75 * camera.scale
  BoundingBox { x: middle.x - half, y: middle.y - half, width: 2.0 * half, height: 2.0 * half }
}

// Each of the stage's parts that lies over a crown, at any turn of the model.
fn obstructions(layout: Layout, now: Instant) -> List<Text> {
  cameras = furthest_orbits.map(orbit => layout.camera(now, orbit))
  var found = List<Text>()
  for i, part in layout.parts {
    hidden = List
      .filled_by(teeth.count, tooth => tooth)
      .filter(tooth => cameras.any(camera => part.overlaps(crown_box(tooth, camera))))
    if not hidden.is_empty() {
      found.push("part {i} hides teeth {hidden.map(it => "{it}").join(" ")}")
    }
  }

  found
}

test "the title, the gauge, the print and the caption keep clear of the teeth, in each window" {
  set_time_limit(3m)

  // The camera is closest in the obsession, and the triumph has the print and the longest caption.
  (chapter, time, parts) = each(("Obsession", 290.0, 3), ("Triumph", 345.0, 4))
  tab = open_morning_seven()
  tab.click("Skip to {chapter}")
  wait(3s)
  tab.click("Pause")
  expect tab.count(css(".stage > :not(canvas)")) == parts
  expect_no_faults(tab, windows, _ => obstructions(Layout(tab), Instant(played(7), time)))
}

// Toasts pile up, and only the newest should show.
fn open_with_toasts() -> BrowserTab {
  tab = open_morning_seven()
  for _ in 0..3 { tab.click("Copy link") }
  tab
}

fn expect_toast_to_hide_nothing(tab: BrowserTab, words: Str) {
  expect tab.has_text(css(".toasts"), words)
  now = Instant(played(7), 290.0)
  expect_no_faults(tab, windows, _ => {
    layout = Layout { ..Layout(tab), parts: [tab.bounding_box(css(".toast"))] }
    expect layout.holds(layout.parts[0]) and not tab.overflows_horizontally(css(".toast"))
    obstructions(layout, now)
  })
}

test "the toast of a copied link hides no tooth and no control, in each window" {
  set_time_limit(3m)
  expect_toast_to_hide_nothing(open_with_toasts(), "Link copied.")
}

test "the toast of a mark taken back hides no tooth and no control, in each window" {
  set_time_limit(3m)
  tab = open_with_toasts()
  tab.click("Sprinkle high do")
  tab.click("Take it back")
  expect_toast_to_hide_nothing(tab, "Took back the sprinkles on high do.")
}

test "the toast of a takeover taken back hides no tooth and no control, in each window" {
  set_time_limit(3m)
  tab = open_with_toasts()
  tab.click("Apple")
  wait(600ms)
  for label in ["Skip to March", "Sprinkle high do", "Take it back"] { tab.click(label) }
  expect_toast_to_hide_nothing(tab, "Took back the sprinkles on high do. The rest is back.")
}

test "the toast of a march being saved hides no tooth and no control, in each window" {
  set_time_limit(3m)
  tab = open_with_toasts()
  open_photograph(tab)
  tab.click("Save the march")
  expect_toast_to_hide_nothing(tab, "Saving the march…")
}

// The page's words that the print lies over.
fn words_under_print(tab: BrowserTab) -> List<Text> {
  (print, words) = (tab.bounding_box(css(".print")), css(".stage :is(h1, h2, p)"))
  var found = List<Text>()
  for i, box in tab.bounding_boxes(words) {
    if box.overlaps(print) { found.push(tab.texts(words)[i]) }
  }

  found
}

test "on a sideways phone, the print lands on no words and no crown" {
  tab = open_morning_seven()
  tab.resize(667, 320)
  tab.click("Skip to Triumph")
  wait(6s)
  expect words_under_print(tab) + obstructions(Layout(tab), Instant(played(7), 361.0)) == []
}

// The same for what's written on the model, at any turn. The ruler's figures aren't words.
fn lettering_under(print: BoundingBox, layout: Layout, now: Instant) -> List<Text> {
  var found = List<Text>()
  for camera in furthest_orbits.map(orbit => layout.camera(now, orbit)) {
    for mark in scene.backdrop(camera) + scene.foreground(now, camera) {
      :words(text, center, across, down, _) = mark else continue
      box = box_around(block_around(text, center, across, down))
      if text.to_int() is none and box.overlaps(print) and not found.has(text) { found.push(text) }
    }
  }

  found
}

test "the print lies over no words, on the page or on the model, in each window" {
  set_time_limit(3m)
  now = Instant(played(7), 345.0)
  tab = open_morning_seven()
  tab.set_reduced_motion(each(false, true))
  tab.click("Skip to Triumph")
  wait(3s)
  tab.click("Pause")

  // The print grows with a laptop's window, and only clears the title from some height up.
  laptops = List.filled_by(8, i => (1366, 570 + 15 * i))
  expect_no_faults(tab, windows + laptops, _ => {
    words_under_print(tab) + lettering_under(tab.bounding_box(css(".print")), Layout(tab), now)
  })
}

fn is_wholly_in_sight(sketch: Sketch, layout: Layout) -> Bool {
  box = box_around(corners_in(sketch))
  layout.holds(box) and not layout.parts.any(part => part.overlaps(box))
}

// How many of the band's seven players can be seen.
fn players_in_sight(layout: Layout, now: Instant) -> Int {
  band = crowd.figures(now).filter(figure => figure.hat == :shako)
  expect band.size == 7
  band.count(player => {
    var sketch = Sketch { camera: layout.camera(now, Orbit {}) }
    player.draw(edit sketch)
    is_wholly_in_sight(sketch, layout)
  })
}

test "an upright phone opens on most of the band, and on all the teeth at their full size" {
  tab = open_morning_seven()
  tab.resize(375, 553)
  layout = Layout(tab)
  camera = layout.camera(Instant(played(7), 0.0), Orbit {})
  expect camera.scale >= 17.44
  for tooth in 0..teeth.count {
    var sketch = Sketch { camera }
    colonnade.draw_tooth(edit sketch, tooth, colonnade.socket(tooth), card, false)
    expect is_wholly_in_sight(sketch, layout)
  }

  expect players_in_sight(layout, Instant(played(7), 0.0)) >= 4
}

test "each window opens on more than half of the band" {
  set_time_limit(3m)
  tab = open_morning_seven()
  expect_no_faults(tab, windows, _ => {
    players = players_in_sight(Layout(tab), Instant(played(7), 0.0))
    if players < 4 { ["{players} in sight"] } else { [] }
  })
}

test "in each window, the countdown's card is whole, and more than half of the band shows past it" {
  set_time_limit(3m)
  morning = played(7)
  tab = open_morning_seven()
  tab.click("Skip to Countdown")
  wait(2s)
  tab.click("Pause")

  // The card is at its largest just after it springs up.
  instants = [300.6, 306.6, 310.4, 312.6].map(time => Instant(morning, time))
  expect_no_faults(tab, windows, _ => {
    layout = Layout(tab)
    instants.filter_map(now => {
      var slip = Sketch { camera: layout.camera(now, Orbit {}) }
      finale.draw(edit slip, now)
      expect is_wholly_in_sight(slip, layout)
      parts = layout.parts + [box_around(corners_in(slip))]
      players = players_in_sight(Layout { ..layout, parts }, now)
      if players < 4 { some("{players} in sight at {now.time}") } else { none }
    })
  })
}

test "on a phone, the teeth are painted and clicked just where these tests take them to be" {
  tab = open_morning_seven()
  tab.resize(450, 500, pixel_ratio: each(1.0, 3.0))
  drag = each(-200.0, 200.0)
  tab.point_at(css("#model"), 225.0, 250.0)
  tab.pointer_down()
  tab.point_at(css("#model"), 225.0 + drag, 250.0)
  tab.pointer_up()
  wait(400ms)
  camera = Layout(tab).camera(Instant(played(7), 0.0), Orbit {}.dragged(drag, 0.0))

  // The six front teeth face the camera, and each has a patch of plain card under its name.
  patches = List.filled_by(6, i => camera.project(colonnade.socket(3 + i).at(0.0, 1.47, 0.35)))
  for patch in patches {
    color = tab.color_at(css("#model"), patch.x, patch.y)
    expect color.a == 255 and color.g > 200
  }

  tab.point_at(css("#model"), patches[3].x, patches[3].y)
  tab.pointer_down()
  tab.pointer_up()
  expect tab.texts(css(".teeth [aria-pressed=true]")) == ["fa"]
}

test "on a phone that's held sideways, the teeth are in sight after a skip" {
  tab = open_morning_seven()
  tab.resize(568, 270)
  tab.scroll_by(css("#model"), 0.0, 999.0)
  tab.click("Skip to Obsession")
  expect tab.bounding_box(css("#model")).y == 0.0
}

test "in each short window, every control can be reached with it and the whole model in sight" {
  set_time_limit(3m)
  (width, height) = each(windows.filter(window => window.1 < 600))
  tab = open_morning_seven()
  tab.resize(width, height)

  // This goes down through every row of controls, and back up.
  rows = [
    "Copy link", "Leave it alone", "Take it back", "Skip to March", "Start the march",
    "Sprinkle fa", "Paper plane",
  ]
  for label in rows + rows.reversed() {
    tab.focus(label)
    (canvas, control) = (tab.bounding_box(css("#model")), tab.bounding_box(label))
    expect canvas.y == 0.0 and not control.overlaps(canvas)
    expect control.y + control.height < F64(height) + 1.0
  }
}
