// A pencil and a brush that work in the ring's own coordinates.
import browser
import math { tau }
import ./camera { Camera, Pixel, Place }
import ./materials { Color, css, graphite }

pub data Sketch { pen: CanvasRenderingContext2D, camera: Camera }

// Starts a new shape, which `trace`, `trace_pixels` and `trace_circle` add to.
pub fn Sketch.begin(self) { @pen.begin_path() }

pub fn Sketch.trace(self, places: [Place]) {
  for i, place in places {
    at = @camera.project(place)
    if i == 0 { @pen.move_to(at.x, at.y) } else { @pen.line_to(at.x, at.y) }
  }
}

pub fn Sketch.trace_pixels(self, pixels: [Pixel]) {
  for i, at in pixels {
    if i == 0 { @pen.move_to(at.x, at.y) } else { @pen.line_to(at.x, at.y) }
  }
}

pub fn Sketch.trace_circle(self, center: Pixel, radius: F64) {
  @pen.move_to(center.x + radius, center.y)
  @pen.arc(center.x, center.y, radius, 0, tau)
}

pub fn Sketch.paint(self, color: Color, opacity: F64 = 1.0) {
  @pen.fill_style = css(color, opacity: opacity)
  @pen.fill()
}

// Goes over the shape in pencil. Lines are finer in a small picture, so that they don't clog it.
pub fn Sketch.pencil(self, opacity: F64, width: F64 = 0.8, color: Color = graphite) {
  @pen.stroke_style = css(color, opacity: opacity)
  @pen.line_width = width * (@camera.zoom * 1.6).clamp(0.6, 1.2)
  @pen.stroke()
}

pub fn Sketch.dash(self, opacity: F64, width: F64 = 0.8, color: Color = graphite) {
  @pen.set_line_dash([5.0, 4.0])
  @pencil(opacity, width: width, color: color)
  @pen.set_line_dash(List<F64>())
}

pub fn Sketch.line(self, places: [Place], opacity: F64) {
  @begin()
  @trace(places)
  @pencil(opacity)
}

// A flat piece of the model, with a pencil line round its edge.
pub fn Sketch.piece(self, corners: [Place], color: Color, edge: F64 = 0.7) {
  @begin()
  @trace(corners)
  @pen.close_path()
  @paint(color)
  @pencil(edge)
}

// A piece faces the eye if its first three corners run counterclockwise on the screen.
pub fn Sketch.is_facing(self, corners: [Place]) -> Bool {
  first = @camera.project(corners[0])
  (@camera.project(corners[1]) - first).cross(@camera.project(corners[2]) - first) < 0.0
}

// A pool of color that fades to nothing at its edge.
pub fn Sketch.glow(self, center: Pixel, radius: F64, color: Color, opacity: F64) {
  fade = @pen.create_radial_gradient(center.x, center.y, 0, center.x, center.y, radius)
  fade.add_color_stop(0, css(color, opacity: opacity))
  fade.add_color_stop(0.45, css(color, opacity: opacity * 0.4))
  fade.add_color_stop(1, css(color, opacity: 0.0))
  @begin()
  @trace_circle(center, radius)
  @pen.fill_style = fade
  @pen.fill()
}

// A penciled note that starts at a place, with a pale edge so that it can be read over anything.
pub fn Sketch.write(self, note: Str, place: Place) {
  at = @camera.project(place)
  @pen.font = "italic {(20.0 * @camera.zoom).clamp(9.0, 16.0).round()}px Palatino, Georgia, serif"
  @pen.text_baseline = :middle
  @pen.line_width = 3
  @pen.stroke_style = css(materials.card, opacity: 0.8)
  @pen.stroke_text(note, at.x, at.y)
  @pen.fill_style = css(graphite)
  @pen.fill_text(note, at.x, at.y)
}
