// What's kept between visits: the ring that was played last, and the best time on each.
import json { Json }

pub const last_ring = 999
pub type RingNumber = Int where 1 <= it <= last_ring

// The rings go round, so the first comes after the last.
pub fn ring_after(ring: RingNumber) -> RingNumber { ring % last_ring + 1 }

pub type BadNumber = blank | not_whole | out_of_range

// The ring whose number a player has typed.
pub fn read_ring(typed: Str) -> RingNumber {
  claim succeeds == (typed.trim().to_int() is some(number) and 1 <= number <= 999)
  claim if succeeds { typed.trim().to_int() == result }

  text = typed.trim()
  if text.is_empty() { fail BadNumber.blank }
  if text.to_int() is some(number) {
    return RingNumber.of(number) else fail BadNumber.out_of_range
  }

  // There can be too many digits for an Int.
  fail if text.bytes.all(byte => byte.is_digit()) {
    BadNumber.out_of_range
  } else {
    BadNumber.not_whole
  }
}

pub data Logbook { ring: RingNumber = 1, best_times: Map<Int, Size> = Map() }
pub Logbook is Json

pub fn Logbook.record(edit self, ring: RingNumber, time: Size) {
  claim @best_times.get(ring) == min(time, old @best_times.get(ring) else time)
  claim every other, best in old @best_times { other == ring or @best_times.get(other) == best }
  claim every other, _ in @best_times { other == ring or (old @best_times).has(other) }
  claim @ring == old @ring

  if @best_times.get(ring) is some(best) and best <= time { return }
  @best_times[ring] = time
}
