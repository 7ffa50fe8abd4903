// The star chart behind the model, which wheels past as the ring turns.
import browser
import math { tau }
import vectors { vec2 }
import ../rules/wobble { heading }
import ./camera { Pixel }
import ./materials { card, css, paper, scatter }
import ./sketch { Sketch }

const star_count = 260

pub fn draw(sketch: Sketch) {
  size = sketch.camera.size
  sketch.pen.fill_style = css(paper)
  sketch.pen.fill_rect(0, 0, size.x, size.y)
  draw_grid(sketch)
  draw_stars(sketch)
  draw_moon(sketch, 5.9, 0.235, 0.022)
  draw_moon(sketch, 3.4, 0.62, 0.06)
}

// Lengths on the chart are shares of the screen's shorter side.
fn unit(sketch: Sketch) -> F64 { min(sketch.camera.size.x, sketch.camera.size.y) }

fn on_chart(sketch: Sketch, angle: F64, distance: F64) -> Pixel {
  sketch.camera.size / 2.0 + heading(-angle - sketch.camera.sky_angle) * distance * unit(sketch)
}

fn draw_grid(sketch: Sketch) {
  sketch.begin()
  for circle in 2..8 {
    sketch.trace_circle(sketch.camera.size / 2.0, F64(circle) * 0.17 * unit(sketch))
  }

  for hour in 0..24 {
    angle = F64(hour) * tau / 24.0
    sketch.trace_pixels([on_chart(sketch, angle, 0.34), on_chart(sketch, angle, 1.4)])
  }

  sketch.pencil(0.09)
}

fn draw_stars(sketch: Sketch) {
  sketch.begin()
  for star in 0..star_count {
    at = on_chart(sketch, F64(star) * 2.4, 0.1 + 1.05 * scatter(star + 1).pow(0.8))
    arm = 0.7 + 3.2 * scatter(star + 900).powi(4)
    sketch.trace_pixels([at - vec2(arm, 0.0), at + vec2(arm, 0.0)])
    sketch.trace_pixels([at - vec2(0.0, arm), at + vec2(0.0, arm)])
  }

  sketch.pencil(0.42)
}

// A disc of card, hatched on its night side.
fn draw_moon(sketch: Sketch, angle: F64, distance: F64, size: F64) {
  center = on_chart(sketch, angle, distance)
  radius = size * unit(sketch)
  sketch.begin()
  sketch.trace_circle(center, radius)
  sketch.paint(card, opacity: 0.7)
  night = heading(0.6 - sketch.camera.sky_angle) * radius
  for stroke in -7..=7 {
    along = F64(stroke) / 8.0
    limb = (1.0 - along * along).sqrt()
    ends = [vec2(limb * 0.35, along), vec2(limb, along)]
    sketch.trace_pixels(ends.map(end => center + end.rotate(night)))
  }

  sketch.pencil(0.35)
}
