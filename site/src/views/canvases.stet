// How every canvas on the page outlasts a restart of the browser's graphics.
import browser

// After a restart the browser gives the canvas back empty, so it's drawn again each time.
pub fn keep_drawn(canvas: HTMLCanvasElement, draw: fn(CanvasRenderingContext2D)) {
  pen = canvas.get_context("2d") else return
  loop {
    draw(pen)
    _ = await canvas.next_contextrestored()
  }
}
