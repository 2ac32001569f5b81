import ../rules/plan { Seed }
import ../test_helpers/layouts { corners_in }
import ../test_helpers/mornings { played }
import ../test_helpers/sketches { blank_sketch, words_on }
import ./viewpoint { Orbit }

test "the tooth is on each stair as its clatter is heard, and in the air in between" (seed: Seed) {
  plan = Plan(seed)
  for step in plan.pop()..plan.shutter() {
    some(:clatter(stair)) = plan.event_at(step) else continue
    (ground, height) = flight(plan, F64(step - plan.pop()))
    expect height == 0.0 and ground.y.is_near(-0.22 * F64(stair), 0.001)
    expect flight(plan, F64(step - plan.pop()) - 0.5).1 > 0.4
  }
}

test "the tooth lies still on the plaza by the time of the shutter" (seed: Seed) {
  plan = Plan(seed)
  lying = tumbling(plan, F64(plan.shutter() - plan.pop()))
  expect lying == tumbling(plan, 100.0)
  expect lying.front.y.is_near(1.0, 0.001)
  expect lying.origin.y.is_near(plaza + colonnade.thickness / 2.0, 0.001)
}

test "the model shows three, two, one, and then the tooth in the air" {
  morning = played(7)
  var shown = List<Text>()
  for step in [299, 300, 306, 312, 318, 340] {
    var sketch = blank_sketch()
    draw(edit sketch, Instant(morning, F64(step) + 0.5))
    shown.push(words_on(sketch).join(" "))
  }

  expect shown == ["", "3", "2", "1", "Pop! mi", "mi"]
}

test "the flash goes off with the shutter, and at no other time" {
  morning = played(7)
  dazzled = morning.steps.filter(step => {
    var sketch = blank_sketch()
    draw(edit sketch, Instant(morning, F64(step.number)))
    sketch.marks.any(mark => mark is :shape(corners, _, _) and corners.any(it => it.x > 1000.0))
  })

  expect dazzled.map(step => step.number) == [330, 331, 332, 333]
}

test "the tooth leaps in full on a desktop, and half as high or more under a phone's title" {
  now = Instant(played(7), 320.0)
  title = [Area { left: 12.0, top: 12.0, right: 177.0, bottom: 106.0 }]
  [desktop, phone] = [pixel(1280.0, 624.0), pixel(375.0, 352.0)].map(size => {
    leap_under(title, now.plan, viewpoint.camera(now, Orbit {}, size, overhangs: title))
  }) else panic("there are two sizes")

  expect desktop == 5.0 and 2.5 <= phone < 5.0
}

test "a speck over any corner of the tooth, at any moment of its fall, is in the way from the pop" (
  seed: Seed,
  moment: u8,
  right: i8,
  down: i8,
) {
  morning = played(seed)
  now = Instant(morning, F64(morning.plan.pop()))
  orbit = Orbit {}.dragged(2.0 * F64(right), 2.0 * F64(down))
  camera = viewpoint.camera(now, orbit, pixel(667.0, 248.0))
  middle = tumbling(now.plan, 12.0 * F64(moment) / 255.0)
  layers = colonnade.layers(now.plan.loose, feet_of(middle))
  for corner in layers[0] + layers[2] {
    expect is_in_the_way(space.area_around([camera.project(corner)], 0.0), now, camera)
  }
}

test "a coarser picture has the same fall, to scale" (seed: Seed, width: u8, height: u8, time: u8) {
  (morning, share) = (played(seed), each(0.5, 0.25))
  now = Instant(morning, F64(morning.plan.pop()) + F64(time % 48) / 4.0)
  size = pixel(320.0 + 3.0 * F64(width), 200.0 + F64(height))
  [sharp, coarse] = [1.0, share].map(scale => {
    overhangs = [12.0, size.x - 180.0].map(left => Area {
      left: scale * left,
      top: scale * 12.0,
      right: scale * (left + 168.0),
      bottom: scale * 95.0,
    })

    var sketch = Sketch {
      camera: viewpoint.camera(now, Orbit {}, size * scale, overhangs: overhangs),
    }

    draw_fallen_tooth(edit sketch, now.plan, now.since(now.plan.pop()), overhangs)
    corners_in(sketch)
  }) else panic("there are two")

  expect not sharp.is_empty() and coarse == sharp.map(corner => corner * share)
}
