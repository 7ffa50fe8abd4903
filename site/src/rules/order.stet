// The miller's order: the crop of every bale in a ring's stack, from the floor up.
import random
import ./crops { Crop, Planting }
import ./fields { Field }
import ./logbook { RingNumber, last_ring }
import ./stack { Stack }
import ./station { Station }

// The stack as the miller would have it. Like any other, it ends with the first bale to reach the
// hub. It's no part of the station, and so weighs nothing.
pub type Order { pub readonly stack: Stack }
  claim @stack.reaches_hub()

// The bale that has `beneath` others under it is of the wrong crop.
pub data Mismatch { beneath: Size, found: Crop, wanted: Crop }

// A stack that's `complete` lacks only the floating bale, which may be any crop.
pub type Progress = wants(Crop) | complete | off_order(Mismatch)

// Whether the lowest `count` bales are of the crops that were ordered, however crooked they are.
pub spec fn Order.matches(self, stack: Stack, count: Int) -> Bool {
  count <= @stack.bales.size and every i in 0..count { stack.bales[i].crop == @stack.bales[i].crop }
}

pub spec fn Order.is_kept_by(self, stack: Stack) -> Bool { @matches(stack, stack.bales.size) }

pub fn Order.progress(self, stack: Stack) -> Progress {
  claim (result is not :off_order(_)) == @is_kept_by(stack)
  claim (result == :complete) == (@is_kept_by(stack) and stack.reaches_hub())
  claim if result == :complete { stack.bales.size == @stack.bales.size }
  claim if result is :wants(crop) { @stack.bales.get(stack.bales.size)?.crop == crop }

  // It's the lowest wrong bale that's named.
  claim if result is :off_order(wrong) {
    stack.bales.get(wrong.beneath)?.crop == wrong.found
      and @stack.bales.get(wrong.beneath)?.crop == wrong.wanted
      and wrong.found != wrong.wanted
      and @matches(stack, wrong.beneath)
  }

  for i, ordered in @stack.bales {
    // The two stacks match so far, and so are equally tall.
    invariant i <= stack.bales.size and @matches(stack, i)
    invariant i == 0 or stack.bales[i - 1].top() == @stack.bales[i - 1].top()

    bale = stack.bales.get(i) else return :wants(ordered.crop)
    if bale.crop != ordered.crop {
      return :off_order(Mismatch { beneath: i, found: bale.crop, wanted: ordered.crop })
    }
  }

  :complete
}

pub fn Order.next_crop(self, stack: Stack) -> Crop? {
  if @progress(stack) is :wants(crop) { crop } else { none }
}

// Whether cutting this field now would bring the very bale that's wanted next.
pub fn Order.wants_cut(self, station: Station, field: Field) -> Bool {
  spec next = @stack.bales.get(station.stack.bales.size)
  claim result
    == (station.hands == :empty
      and @is_kept_by(station.stack)
      and next is some(bale)
      and station.fields.plots[field] == Planting.ripe(bale.crop))

  crop = @next_crop(station.stack) else return false
  station.hands == :empty and station.fields.plots[field] == Planting.ripe(crop)
}

pub fn Order.numbered(ring: RingNumber) -> Order {
  if ring == 1 { first_order() } else { Order.drawn(seeds[ring - 2]) }
}

fn first_order() -> Order {
  var stack = Stack()
  for crop in [
    Crop.oats,
    :oats,
    :barley,
    :oats,
    :barley,
    :barley,
    :wheat,
    :barley,
    :wheat,
    :wheat,
  ] {
    stack.add(crop, 0)
  }

  if not stack.reaches_hub() { panic("those ten bales come to 30 courses") }
  Order { stack }
}

// The same seed always gives the same order.
pub fn Order.drawn(seed: Int) -> Order {
  var dice = random.new(seed), stack = Stack()
  while not stack.reaches_hub() { stack.add(Crop.all[dice.below(Crop.all.size)], 0) }
  Order { stack }
}

// The seed of each ring from the second on. One is passed over if its order lacks a crop, or is an
// earlier ring's.
const seeds = {
  var found = List<Int>(), taken = Set.of([first_order().crops()]), seed = 0
  while taken.size < last_ring {
    crops = Order.drawn(seed).crops()
    if Crop.all.all(crop => crops.has(crop)) and not taken.has(crops) {
      taken.add(crops)
      found.push(seed)
    }

    seed += 1
  }

  found
}

pub fn Order.crops(self) -> List<Crop> { @stack.bales.map(bale => bale.crop) }
