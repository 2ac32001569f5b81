// Helpers for measuring the stage, which is always at the window's top left corner.
import test_tabs { BoundingBox, BrowserTab, css, wait }
import ../drawing/sketch { Sketch }
import ../drawing/space { Area, Camera, Pixel, pixel }
import ../model/viewpoint { Orbit }
import ../rules/instant { Instant }

// Phones either way up, less their browsers' bars, and then windows on each side of a breakpoint.
pub const windows = [
  (320, 454), (360, 560), (375, 553), (390, 664), (412, 780), (568, 270), (667, 320), (667, 331),
  (844, 340), (384, 575), (384, 576), (450, 500), (520, 600), (639, 576), (640, 576), (768, 954),
  (895, 576), (896, 576), (896, 800), (896, 1000), (1024, 700), (1280, 800), (1920, 1000),
]

// Resizes the tab to each window in turn, and looks for faults. A failure gives the first in each.
pub fn expect_no_faults(tab: BrowserTab, sizes: [(Int, Int)], faults: fn(Pixel) -> List<Text>) {
  var found = List<Text>()
  for (width, height) in sizes {
    tab.resize(width, height)
    first = faults(pixel(F64(width), F64(height))).first() else continue
    found.push("{width}x{height}: {first}")
  }

  expect found.join("\n") == ""
}

// `parts` are all that's laid over the model, and `overhangs` are the title and the gauge.
pub data Layout { size: Pixel, parts: List<BoundingBox>, overhangs: List<Area> }

pub fn Layout.new(tab: BrowserTab) -> Layout {
  canvas = tab.bounding_box(css("#model"))
  parts = tab.bounding_boxes(css(".stage > :not(canvas)")).filter(part => part.overlaps(canvas))
  overhangs = tab.bounding_boxes(css("header, .gauge"))
    .map(it => Area { left: it.x, top: it.y, right: it.x + it.width, bottom: it.y + it.height })
  Layout { size: pixel(canvas.width, canvas.height), parts, overhangs }
}

// The page first gets a frame in which to notice that it has been resized.
pub fn settled(tab: BrowserTab) -> Layout {
  wait(200ms)
  Layout(tab)
}

pub fn Layout.camera(self, now: Instant, orbit: Orbit, is_still: Bool = false) -> Camera {
  viewpoint.camera(now, orbit, @size, is_still: is_still, overhangs: @overhangs)
}

pub fn corners_in(sketch: Sketch) -> List<Pixel> {
  var corners = List<Pixel>()
  for mark in sketch.marks {
    if mark is :shape(outline, _, _) { corners.extend(outline) }
    if mark is :lines(paths, _, _) { corners.extend(paths.flat_map(path => path)) }
  }

  corners
}

pub fn box_around(corners: [Pixel]) -> BoundingBox {
  var least = corners[0], most = corners[0]
  for corner in corners { (least, most) = (least.min(corner), most.max(corner)) }
  BoundingBox { x: least.x, y: least.y, width: most.x - least.x, height: most.y - least.y }
}

pub fn Layout.holds(self, box: BoundingBox, margin: F64 = 0.0) -> Bool {
  min(box.x, @size.x - box.x - box.width) >= margin
    and min(box.y, @size.y - box.y - box.height) >= margin
}
