// One frame of the picture, from back to front.
import browser
import ../rules/order { Order }
import ../rules/station { Station }
import ../rules/wobble
import ./camera { Camera }
import ./debris { Fallen }
import ./farmer
import ./grain
import ./hub
import ./hull
import ./landmarks
import ./sketch { Sketch }
import ./sky
import ./tower

// Standing grain sways as a stack of this height would.
const stalk_courses = 4

pub fn draw(
  pen: CanvasRenderingContext2D,
  camera: Camera,
  station: Station,
  order: Order,
  fallen: [Fallen],
) {
  sketch = Sketch { pen, camera }
  pen.line_join = :bevel
  sky.draw(sketch)
  debris.draw(sketch, fallen, station.clock, is_outside: true)
  hull.draw_inside(sketch)
  hub.draw_lamp(sketch)
  grain.draw(sketch, station.fields, wobble.sway(station.load(), stalk_courses, station.clock))
  landmarks.draw(sketch, station.lots)
  tower.draw_yard(sketch)
  tower.draw_spare(sketch, station)
  debris.draw(sketch, fallen, station.clock)
  farmer.draw_ladder(sketch)
  tower.draw_stack(sketch, station)
  tower.draw_plan(sketch, station.stack, order)
  farmer.draw(sketch, station)
  if not station.is_finished() {
    tower.draw_pressures(sketch, station)
    hub.draw_limits(sketch, station)
  }

  hub.draw_pin(sketch, station)
  hull.draw_outside(sketch)
}
