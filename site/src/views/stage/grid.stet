// Measures the stage. The pointer counts in the page's pixels, and a canvas in its own.
import browser
import ../../drawing/sharpness { Sharpness }
import ../../drawing/space { Area, Camera, Pixel, pixel }
import ../../model/viewpoint { Orbit }
import ../../rules/instant { Instant }

// The stage in one kind of pixel. `density` is how many of those make one of the page's.
pub type Grid { size: Pixel, density: F64 }

pub fn Grid.for_pointer(event: PointerEvent) -> Grid {
  Grid { size: pixel(event.width, event.height), density: 1.0 }
}

// A canvas gets the screen's pixels, up to double density, or a share of them on a slow device.
pub fn Grid.for_painting(canvas: HTMLCanvasElement, sharpness: Sharpness) -> Grid {
  screen_density = min(window.device_pixel_ratio, 2.0)
  share = sharpness.share(screen_density)

  // It's rounded before it's shrunk, so that a coarse picture is the sharp one exactly to scale.
  width = (F64(canvas.client_width) * screen_density).to_int_clamped(1, 8000)
  height = (F64(canvas.client_height) * screen_density).to_int_clamped(1, 8000)
  Grid { size: pixel(F64(width), F64(height)) * share, density: screen_density * share }
}

// Setting a canvas's size wipes it, even if that's the size that it has.
pub fn Grid.fit(self, canvas: HTMLCanvasElement) {
  (width, height) = (@size.x.ceil().to_int_clamped(), @size.y.ceil().to_int_clamped())
  if canvas.width != width { canvas.width = width }
  if canvas.height != height { canvas.height = height }
}

// The place that's laid out for a card, even while the card has been moved out of sight.
pub fn Grid.area_of(self, card: HTMLElement) -> Area {
  Area {
    left: @density * F64(card.offset_left),
    top: @density * F64(card.offset_top),
    right: @density * F64(card.offset_left + card.offset_width),
    bottom: @density * F64(card.offset_top + card.offset_height),
  }
}

// The title and the gauge.
pub fn Grid.overhangs(self) -> List<Area> {
  [@area_of(document.element("header")), @area_of(document.element("aside"))]
}

pub fn Grid.camera(self, now: Instant, orbit: Orbit) -> Camera {
  is_still = Window.matches_media("(prefers-reduced-motion: reduce)")
  viewpoint.camera(now, orbit, @size, is_still: is_still, overhangs: @overhangs())
}
