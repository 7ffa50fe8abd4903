// Whether the farmer could walk away, and find the stack standing however much later.
import ./balance { Load, Weight, floor_radius, gram_meter }
import ./crops { Frame }
import ./fields { Field, Fields, field_center, field_count, grown }
import ./hands { Hands }
import ./station { Station, farmer_at }

// It may say no to a ring that would just scrape through, but never says yes to one that wouldn't.
pub fn is_safe_to_leave(station: Station) -> Bool {
  station.stack.bales.is_empty()
    or station.is_finished()
    or reach(station).furthest_corner().is_within(station.stack.limit())
}

// Lets a frame pass on a ring that's safe to leave. It's still safe afterward, so this holds for
// any number of frames.
pub fn leave_alone(edit station: Station, frame: Frame) -> List<Weight> {
  proved require is_safe_to_leave(station)

  claim result.is_empty() and identical(station.stack, old station.stack)
  claim station.strain <= old station.strain
  claim is_safe_to_leave(station)

  spec moved = station.moved_on(frame)
  proof stays_safe(station, moved, frame)
  fallen = station.advance(frame)
  proof always_answers(station)
  fallen
}

// A box that a moment stays in. `near` is toward the farmer's side, and `far` is toward the sky.
data Reach { left: Int, right: Int, near: Int, far: Int }

fn Reach.between(one: Load, other: Load) -> Reach {
  Reach {
    left: min(one.moment_x, other.moment_x),
    right: max(one.moment_x, other.moment_x),
    near: min(one.moment_y, other.moment_y),
    far: max(one.moment_y, other.moment_y),
  }
}

fn Reach.plus(self, other: Reach) -> Reach {
  Reach {
    left: @left + other.left,
    right: @right + other.right,
    near: @near + other.near,
    far: @far + other.far,
  }
}

fn Reach.furthest_corner(self) -> Load {
  Load { mass: 0, moment_x: max(-@left, @right), moment_y: max(-@near, @far) }
}

spec fn Reach.holds(self, load: Load) -> Bool {
  @left <= load.moment_x <= @right and @near <= load.moment_y <= @far
}

spec fn Reach.covers(self, other: Reach) -> Bool {
  @left <= other.left and other.right <= @right and @near <= other.near and other.far <= @far
}

// Where the station's moment can go, as the crops ripen, a bale travels and the farmer climbs.
fn reach(station: Station) -> Reach {
  claim result.holds(station.load())

  // This only rules out an overflow.
  claim min(result.left, result.near) > -1000 * gram_meter

  fixed = station.lots.load().plus(station.stack.load()).plus(station.spare_weight().load())
  ladder = Reach.between(farmer_at(0).load(), farmer_at(floor_radius).load())
  Reach.between(fixed, fixed)
    .plus(ladder)
    .plus(sky_reach(station.fields))
    .plus(bale_reach(station.hands))
}

// Like `Fields.load`, this has no loop, so that its proofs are plain arithmetic.
fn sky_reach(fields: Fields) -> Reach {
  claim result.holds(fields.load())

  three_fields(fields, 0).plus(three_fields(fields, 3)).plus(three_fields(fields, 6))
}

fn three_fields(fields: Fields, first: Field) -> Reach {
  field_reach(fields, first)
    .plus(field_reach(fields, first + 1))
    .plus(field_reach(fields, first + 2))
}

fn field_reach(fields: Fields, field: Field) -> Reach {
  ripe = Weight { mass: fields.plots[field]?.crop.mass() else 0, at: field_center(field) }
  Reach.between(fields.weight(field).load(), ripe.load())
}

fn bale_reach(hands: Hands) -> Reach {
  claim result.holds(hands.weight().load())

  cargo = hands.cargo() else return Reach { left: 0, right: 0, near: 0, far: 0 }
  mass = cargo.crop.mass()
  from = if cargo.has_arrived() { cargo.to } else { cargo.from }
  Reach.between(Weight { mass, at: from }.load(), Weight { mass, at: cargo.to }.load())
}

proof fn stays_safe(before: Station, now: Station, frame: Frame) {
  require is_safe_to_leave(before)
  require now.lots == before.lots
    and identical(now.stack, before.stack)
    and now.spare == before.spare
  require now.hands == before.hands.after(frame) and has_grown(now.fields, before.fields, frame)

  claim not now.is_overstrained()
  claim is_safe_to_leave(now)

  sky_narrows(before.fields, now.fields, frame)
  prove bale_reach(before.hands).covers(bale_reach(now.hands))
  if not before.stack.bales.is_empty() and not before.is_finished() {
    inner_box_fits(reach(before), reach(now), now.load(), before.stack.limit())
  }
}

spec fn has_grown(now: Fields, before: Fields, frame: Frame) -> Bool {
  every field in 0..field_count { now.plots[field] == grown(before.plots[field], frame) }
}

proof fn sky_narrows(before: Fields, now: Fields, frame: Frame) {
  require has_grown(now, before, frame)

  claim sky_reach(before).covers(sky_reach(now))

  prove every field in 0..field_count { field_reach(before, field).covers(field_reach(now, field)) }
}

proof fn inner_box_fits(outer: Reach, inner: Reach, load: Load, limit: Int) {
  require outer.furthest_corner().is_within(limit) and outer.covers(inner) and inner.holds(load)

  claim inner.furthest_corner().is_within(limit) and load.is_within(limit)
}

// A few of these can be added up without overflow.
spec fn Reach.is_modest(self) -> Bool {
  most = 1000 * gram_meter
  -most <= @left <= @right <= most and -most <= @near <= @far <= most
}

// The prover knows nothing about a call in a claim, until it's shown to return.
pub proof fn always_answers(station: Station) {
  claim is_safe_to_leave(station) returns _

  prove sky_reach(station.fields).is_modest()
}
