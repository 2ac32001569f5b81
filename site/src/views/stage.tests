import test_tabs { BrowserTab, TestColor, css, wait }
import ../drawing/space { pixel }
import ../model/colonnade
import ../model/viewpoint { Orbit }
import ../music/speaker { Speaker }
import ../test_helpers/mornings { played }
import ../test_helpers/visits { FakeSpeaker, open_morning_seven }

with test_tabs
with Speaker = FakeSpeaker {}

const model = "#model"

// A row of pixels across the middle of the backdrop.
fn cross_section(tab: BrowserTab) -> List<TestColor> {
  wait(300ms)
  List.filled_by(8, i => tab.color_at(css("#backdrop"), 20.0 + 150.0 * F64(i), 420.0))
}

test "the model stands on a green cutting mat" {
  mat = open_morning_seven().color_at(css("#backdrop"), 5.0, 5.0)
  expect mat.g > mat.r + 30
}

test "dragging turns the model, until the drag is interrupted" {
  tab = open_morning_seven()
  head_on = cross_section(tab)
  tab.finger_down(css(model), 600.0, 450.0)
  tab.finger_move(css(model), 700.0, 450.0)
  tab.cancel_touch()
  turned = cross_section(tab)
  expect turned != head_on
  tab.point_at(css(model), 300.0, 300.0)
  expect cross_section(tab) == turned
}

test "the arrow keys turn the model, and turn it back" {
  (there, back) = each(("left", "right"), ("up", "down"))
  tab = open_morning_seven()
  head_on = cross_section(tab)
  tab.press_in(css(model), there)
  expect cross_section(tab) != head_on
  tab.press(back)
  expect cross_section(tab) == head_on
}

test "clicking a tooth sprinkles it, but dragging from one doesn't" {
  tab = open_morning_seven()
  canvas = tab.bounding_box(css(model))

  // "Fa" is just to the right of the middle.
  (x, y) = (canvas.width / 2.0 + 30.0, canvas.height / 2.0)
  tab.point_at(css(model), x - 15.0, y)
  tab.pointer_down()
  tab.point_at(css(model), x, y)
  tab.pointer_up()
  expect tab.count(css(".teeth [aria-pressed=true]")) == 0
  tab.pointer_down()
  tab.pointer_up()
  expect tab.texts(css(".teeth [aria-pressed=true]")) == ["fa"]
}

test "the canvas shows the loose tooth until it drops, and a gap between its neighbors afterward" {
  tab = open_morning_seven()
  tab.set_reduced_motion(true)
  canvas = tab.bounding_box(css(model))
  (mi, fa, y) = (canvas.width / 2.0 - 30.0, canvas.width / 2.0 + 30.0, canvas.height / 2.0 - 15.0)
  expect tab.color_at(css(model), mi, y).b > 230
  tab.click("Skip to Triumph")
  wait(1.6s)
  expect tab.color_at(css(model), mi, y).a < 60 and tab.color_at(css(model), fa, y).b > 230
}

test "clicking the loose tooth where it leans over its neighbor sprinkles the loose tooth" {
  tab = open_morning_seven()
  tab.set_reduced_motion(true)
  tab.click("Skip to Countdown")
  tab.click("Pause")
  canvas = tab.bounding_box(css(model))
  now = Instant(played(7), 300.0)
  camera = viewpoint.camera(now, Orbit {}, pixel(canvas.width, canvas.height), is_still: true)
  mi = colonnade.stance(now, 5) else panic("it hasn't popped yet")
  shoulder = camera.project(mi.at(0.5, 2.0, 0.35))
  tab.point_at(css(model), shoulder.x, shoulder.y)
  tab.pointer_down()
  tab.pointer_up()
  expect tab.texts(css(".teeth [aria-pressed=true]")) == ["mi"]
}

test "a right click on a tooth doesn't start the march" {
  tab = open_morning_seven()
  tab.right_click(css(model))
  expect tab.is_visible("Start the march")
  tab.click(css(model))
  expect tab.is_visible("Pause")
}

fn canvas_widths(tab: BrowserTab) -> List<Text> {
  ["#backdrop", model].filter_map(canvas => tab.attribute(css(canvas), "width"))
}

test "slow frames coarsen the model only while the march plays, and quick ones bring it back" {
  set_time_limit(2m)
  tab = open_morning_seven()
  tab.resize(400, 700, pixel_ratio: 2.0)
  wait(2s)
  expect canvas_widths(tab) == ["800", "800"]
  tab.click("Skip to Obsession")
  wait(1.2s)
  expect canvas_widths(tab) == ["200", "200"]
  tab.set_frame_rate(60)
  wait(600ms)
  expect canvas_widths(tab) == ["800", "800"]
}

test "a coarse model's teeth are pointed at and clicked where they're seen" {
  set_time_limit(2m)
  tab = open_morning_seven()
  tab.resize(1280, 800, pixel_ratio: 2.0)
  tab.click("Start the march")
  wait(1.2s)
  tab.click("Pause")
  expect canvas_widths(tab) == ["640", "640"] and tab.count(css(".over-tooth")) == 0

  // This is the crown of "fa".
  tab.point_at(css(model), 672.0, 310.0)
  expect tab.count(css("{model}.over-tooth")) == 1
  tab.pointer_down()
  tab.pointer_up()
  expect tab.texts(css(".teeth [aria-pressed=true]")) == ["fa"] and tab.is_visible("Pause")
}
