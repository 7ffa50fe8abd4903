// One frame of the picture, from back to front.
import browser
import ../rules/station { Station }
import ./camera { Camera }
import ./hull
import ./sketch { Sketch }
import ./sky

pub fn draw(pen: CanvasRenderingContext2D, camera: Camera, station: Station) {
  sketch = Sketch { pen, camera }
  pen.line_join = :bevel
  sky.draw(sketch)
  hull.draw_inside(sketch)
  hull.draw_outside(sketch)
}
