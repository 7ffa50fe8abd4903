// What a finished game earns, and what each ring keeps of that.
import json { Json }
import ./logbook { Logbook, RingNumber, last_ring }
import ./order { Order }
import ./stack { Stack }

pub const most_seals = 3
pub type Seals = Int where 0 <= it <= most_seals

// `stack` is the one that stood when the last bale floated.
pub fn earned(order: Order, stack: Stack, bales_lost: Int, was_hinted: Bool) -> Seals {
  require stack.reaches_hub()

  claim result >= 1
  claim (result >= 2) == (stack.bales.size == order.stack.bales.size and order.is_kept_by(stack))
  claim (result == 3) == (order.is_kept_by(stack) and bales_lost == 0 and not was_hinted)

  if order.progress(stack) != :complete { return 1 }
  if bales_lost == 0 and not was_hinted { 3 } else { 2 }
}

// It's saved apart from the logbook, so that a tab which has been open since before there were
// seals can't write over them.
pub data Sealbook { most: Map<Int, Seals> = Map() }
pub Sealbook is Json

pub fn Sealbook.record(edit self, ring: RingNumber, seals: Seals) {
  claim @most.get(ring) == max(seals, old @most.get(ring) else 0)
  claim every other: Int { other == ring or @most.get(other) == old @most.get(other) }

  @most[ring] = max(seals, @most.get(ring) else 0)
}

// A best time shows that a game was finished, even if that was before there were seals.
pub fn Sealbook.on(self, ring: RingNumber, logbook: Logbook) -> Seals {
  spec recorded = @most.get(ring) else 0
  claim result == if recorded == 0 and logbook.best_times.has(ring) { 1 } else { recorded }

  max(@most.get(ring) else 0, if logbook.best_times.has(ring) { 1 } else { 0 })
}

pub fn Sealbook.total(self, logbook: Logbook) -> Int {
  var total = 0
  for ring in 1..=last_ring { total += @on(ring, logbook) }
  total
}

// No ring loses a seal when a game is finished. Only the one that was played can gain any, and it
// then has just what that one game earned.
pub proof fn a_ring_shows_its_best_game(
  sealbook: Sealbook,
  logbook: Logbook,
  played: RingNumber,
  seals: Seals,
  time: Size,
  ring: RingNumber,
) {
  require seals >= 1

  spec before = sealbook.on(ring, logbook)
  spec after = with_seals(sealbook, played, seals).on(ring, with_time(logbook, played, time))
  claim after >= before
  claim after == if ring == played and seals > before { seals } else { before }
}

fn with_seals(take sealbook: Sealbook, ring: RingNumber, seals: Seals) -> Sealbook {
  sealbook.record(ring, seals)
  sealbook
}

fn with_time(take logbook: Logbook, ring: RingNumber, time: Size) -> Logbook {
  logbook.record(ring, time)
  logbook
}
