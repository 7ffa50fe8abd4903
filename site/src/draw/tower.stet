// The stack, the spare, and the bale that's on its way.
import browser
import vectors { vec3 }
import ../rules/balance { Weight }
import ../rules/crops { course_mass }
import ../rules/order { Order }
import ../rules/stack { Bale, Stack, bale_width, course_height, pressure, summit }
import ../rules/station { Station, lying_weight }
import ../rules/wobble { heading }
import ./camera { Place, radius }
import ./materials { basswood, card, scatter, shaded, straw }
import ./sketch { Sketch }
import ./solids { Footing, block, rectangle }

pub const bale_half_width = F64(bale_width) / 2.0
const bale_depth = 26.0

pub fn place_of(weight: Weight) -> Place { vec3(F64(weight.at.x), F64(weight.at.y), 0.0) }

const yard = Footing { origin: vec3(0.0, -radius, 0.0) }

pub fn draw_yard(sketch: Sketch) {
  solids.shadow(sketch, yard, 58.0, 40.0)
  block(sketch, yard, rectangle(-70.0, -5.0, 70.0, 0.0), 42.0, basswood.mix(card, 0.35))
}

// It lies end on, to fit between the ladder and the nearest building.
pub fn draw_spare(sketch: Sketch, station: Station) {
  bale = lying_weight(station.spare else return)
  middle = place_of(bale)
  footing = Footing { origin: middle, right: middle.xy().normalize_or_zero().perpendicular() }
  tall = half_height(bale.mass)
  solids.shadow(sketch, Footing { ..footing, origin: footing.at(0.0, -tall, 0.0) }, 24.0, 40.0)
  draw_straw(sketch, footing, bale.mass, bale_depth, bale_half_width)
  for z in [-22.0, 22.0] {
    edge = [(bale_depth, tall), (-bale_depth, tall)]
    twine = footing.cutout(edge, z - 2.0) + footing.cutout(edge, z + 2.0).reversed()
    if sketch.is_facing(twine) { sketch.piece(twine, card, edge: 0.45) }
  }
}

pub fn draw_stack(sketch: Sketch, station: Station) {
  sway = station.sway()
  for bale in back_to_front(sketch, station.stack.bales) {
    draw_bale(sketch, swung(bale, station.stack.courses(), sway), bale.crop.mass())
  }
}

// Each bale hides part of its neighbor that's further from the eye's level.
fn back_to_front(sketch: Sketch, bales: [Bale]) -> List<Bale> {
  below_eye =
    bales.count(bale => not solids.is_seen_from_below(sketch, yard, F64(bale.base * course_height)))
  bales[below_eye..].reversed() + bales[..below_eye]
}

// What's left to build is penciled in. It's also a plumb line to time a hasty bale by.
pub fn draw_plan(sketch: Sketch, stack: Stack, order: Order) {
  if stack.reaches_hub() { return }
  if order.progress(stack) is :off_order(_) { return draw_column(sketch, stack.courses()) }
  for bale in order.stack.bales[stack.bales.size..] { draw_outline(sketch, bale) }
}

fn draw_outline(sketch: Sketch, bale: Bale) {
  (bottom, top) = (F64(bale.base * course_height), F64(bale.top() * course_height))
  sketch.begin()
  sketch.trace(yard.cutout(rectangle(-bale_half_width, bottom, bale_half_width, top), bale_depth))
  sketch.pen.close_path()
  sketch.pencil(0.55)

  // In a small picture, a bale is thinner than its name.
  if sketch.camera.zoom >= 0.4 {
    sketch.write(bale.crop.name, yard.at(bale_half_width + 8.0, (bottom + top) / 2.0, bale_depth))
  }
}

fn draw_column(sketch: Sketch, courses: Int) {
  (wide, built, top) = (bale_half_width, F64(courses * course_height), F64(summit * course_height))
  sketch.begin()
  sketch.trace(yard.cutout([(-wide, built), (-wide, top), (wide, top), (wide, built)], bale_depth))
  sketch.dash(0.45)
}

// The stack bends like a reed, and its top bale moves by the whole of the sway.
fn swung(bale: Bale, courses: Int, sway: F64) -> Footing {
  share = F64(bale.top()) / F64(courses)
  lean = -1.4 * sway * F64(bale.base) / F64(courses * courses * course_height)
  Footing {
    origin: place_of(bale.weight()) + vec3(sway * share * share, 0.0, 0.0),
    right: heading(lean),
  }
}

// The rules weigh each bale at the middle of its swing. This is how far the swing has carried the
// whole station's center of mass from there.
pub fn center_shift(station: Station) -> Place {
  (courses, sway) = (station.stack.courses(), station.sway())
  var moment: Place = vec3(0.0, 0.0, 0.0)
  for bale in station.stack.bales {
    moment += (swung(bale, courses, sway).origin - place_of(bale.weight())) * F64(bale.crop.mass())
  }

  moment / F64(station.load().mass)
}

// Beside each bale is a note of how hard it presses down, as a share of its weight at the floor.
pub fn draw_pressures(sketch: Sketch, station: Station) {
  for i, bale in station.stack.bales {
    y = F64(bale.weight().at.y)
    share = pressure_share(bale)
    is_top = i == station.stack.bales.size - 1
    sketch.line([vec3(66.0, y, bale_depth), vec3(82.0, y, bale_depth)], 0.4)
    sketch.write(if is_top { "presses at {share}" } else { share }, vec3(87.0, y, bale_depth))
  }
}

fn pressure_share(bale: Bale) -> Text { "{pressure(bale.weight()) * 100 / bale.crop.mass()}%" }

fn half_height(mass: Int) -> F64 { F64(mass / course_mass * course_height) / 2.0 }

// The footing is at the bale's middle.
pub fn draw_bale(sketch: Sketch, footing: Footing, mass: Int) {
  draw_straw(sketch, footing, mass, bale_half_width, bale_depth)
  tall = half_height(mass)
  for x in [-22.0, 22.0] {
    twine = footing.cutout(rectangle(x - 1.4, -tall, x + 1.4, tall), bale_depth)
    sketch.piece(twine, card, edge: 0.45)
    over_top = [
      twine[3],
      twine[2],
      footing.at(x + 1.4, tall, -bale_depth),
      footing.at(x - 1.4, tall, -bale_depth),
    ]
    if sketch.is_facing(over_top) { sketch.piece(over_top, card, edge: 0.45) }
  }
}

fn draw_straw(sketch: Sketch, footing: Footing, mass: Int, wide: F64, depth: F64) {
  (courses, tall) = (mass / course_mass, half_height(mass))
  color = straw.mix(card, 0.15 * F64(4 - courses))
  block(sketch, footing, rectangle(-wide, -tall, wide, tall), depth, color)

  sketch.begin()
  for wisp in 1..=courses * 12 {
    x = (wide - 4.0) * (2.0 * scatter(wisp * 3 + courses) - 1.0)
    y = (tall - 2.0) * (2.0 * scatter(wisp * 7 + courses) - 1.0)
    slant = 4.0 * (scatter(wisp * 11) - 0.5)
    sketch.trace(footing.cutout([(x - 8.0, y - slant), (x + 8.0, y + slant)], depth))
  }

  sketch.pencil(0.4, width: 0.7, color: shaded(straw, 1.0))
}
