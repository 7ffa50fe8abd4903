// The canvas that shows the ring.
import browser
import vectors { vec2 }
import ./draw/camera { Camera, Pixel }
import ./draw/scene
import ./game

var size: Pixel = vec2(0.0, 0.0)

live viewpoint = Camera.inside(@size, game.station.pin(), game.station.clock)

pub view Stage() {
  <div class="stage">
    <canvas
      id="ring"
      role="img"
      aria-label="The inside of a turning ring, with fields overhead and a lamp at its hub"
      on.mount={await animate(element)}
    ></canvas>
  </div>
}

fn animate(canvas: HTMLCanvasElement) {
  pen = canvas.get_context("2d") else return
  loop {
    @size = fit(canvas, pen)
    scene.draw(pen, @viewpoint, game.station)
    _ = await Window.next_frame()
  }
}

// Gives a canvas a pixel for each of the screen's, and returns its size in CSS pixels.
pub fn fit(canvas: HTMLCanvasElement, pen: CanvasRenderingContext2D) -> Pixel {
  shown = vec2(F64(canvas.client_width), F64(canvas.client_height))
  density = window.device_pixel_ratio
  width = (shown.x * density).round().to_int_clamped()
  height = (shown.y * density).round().to_int_clamped()
  if canvas.width != width { canvas.width = width }
  if canvas.height != height { canvas.height = height }
  pen.set_transform(density, 0, 0, density, 0, 0)
  shown
}
