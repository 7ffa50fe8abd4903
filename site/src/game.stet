// The game that's being played, and the clock that drives it.
import storage
import ./draw/debris { Fallen }
import ./rules/balance { Weight }
import ./rules/crops { Crop, Frame, frame_between }
import ./rules/fields { Field }
import ./rules/forecast { forecast }
import ./rules/layout { Layout }
import ./rules/logbook { Logbook, RingNumber }
import ./rules/moves { Move, Tool }
import ./rules/order { Order }
import ./rules/seals { Sealbook, Seals, earned }
import ./rules/station { Refusal, Station }
import ./sound
import ./words

live saved = storage.slot("harvest-tower", Logbook {})
live saved_seals = storage.slot("harvest-tower-seals", Sealbook {})

// The ring is only read from storage at the start, so another tab can't change it in mid-game.
pub var ring: RingNumber = @saved.value.ring
pub live best_time = best_time_on(@ring)
pub live total_seals = @saved_seals.value.total(@saved.value)

pub fn best_time_on(number: RingNumber) -> Size? { @saved.value.best_times.get(number) }

pub fn seals_on(number: RingNumber) -> Seals { @saved_seals.value.on(number, @saved.value) }

pub live order = Order.numbered(@ring)

pub var station = Station(Layout.numbered(@ring))
pub live progress = @order.progress(@station.stack)
pub var is_paused = false

// The bales that have fallen and are still in sight.
pub var fallen = List<Fallen>()
var bales_lost = 0
var was_hinted = false

pub data Finish { time: Int, bales_lost: Int, was_hinted: Bool, seals: Seals }
pub var finish: Finish? = none

// A game in progress isn't saved, so leaving it loses whatever moves have been made.
var has_moved = false
pub live has_work_to_lose = @has_moved and @finish is none

var seed = Crop.barley
var is_plowing = false
pub live tool: Tool = if @is_plowing { :plow } else { :seed(@seed) }

// The field that the pointer or Tab has last come to. It's forgotten once it's pressed.
pub var hovered: Field? = none

// The load once everything is ripe, with whatever a press on the hovered field would do.
pub live outlook = if @hovered is some(field) {
  Move.on(field, @station.fields, @tool).outlook(@station)
} else {
  forecast(@station, @station.fields)
}

// A notice goes after a few seconds, or at the next move. A hint keeps up with the game meanwhile.
type Notice = hint | remark(Text)
var notice: Notice? = none

// Nothing may hide the warning that the stack is about to fall.
pub live note = match @notice {
  _ if @station.is_overstrained() => words.warning(@station)
  some(:hint) => words.hint(@station, @order, is_plowing: @is_plowing)
  some(:remark(text)) => text
  none if @is_plowing => "Choose a field to plow under."
  none => words.guidance(@station, @order)
}

action post(notice: Notice?) {
  restart if running

  @notice = notice
  await sleep(4s)
  @notice = none
}

fn remark(text: Text?) { post(text.map(said => Notice.remark(said))) }

fn refuse(reason: Refusal) { remark(words.refusal(reason, @station, @order)) }

pub fn start(number: RingNumber) {
  @ring = number
  @station = Station(Layout.numbered(number))
  @fallen = []
  @bales_lost = 0
  @was_hinted = false
  @finish = none
  @has_moved = false
  @hovered = none
  @is_plowing = false
  remark(none)
  @saved.change(it => it.ring = number)
}

pub fn set_paused(is_paused: Bool) { @is_paused = is_paused }

pub fn ask_for_hint() {
  @was_hinted = true
  post(Notice.hint)
}

pub fn choose_seed(crop: Crop) {
  @seed = crop
  @is_plowing = false
}

pub fn toggle_plow() {
  @is_plowing = not @is_plowing
  if @is_plowing { remark(none) }
}

pub fn hover(field: Field?) { @hovered = field }

pub fn stop_hovering(field: Field) {
  if @hovered == field { @hovered = none }
}

pub fn work(field: Field) {
  stop_hovering(field)
  move = Move.on(field, @station.fields, @tool)

  // The plow is put away after each use, so that it isn't taken to a ripe field by mistake.
  @is_plowing = false
  move.make(edit @station) catch reason {
    refuse(reason)
    return
  }

  @has_moved = true
  remark(none)
  sound.wake()
  sound.play(if move is :sow(_, _) { :sown(field) } else { :cut })
}

pub fn set_bale() {
  landing = @station.place() catch reason {
    refuse(reason)
    return
  }

  match landing {
    :stacked(_) => sound.play(:stacked(@station.stack.courses()))
    :missed(bale) => lose([bale])
    :floating => record_finish()
  }

  remark(words.landing(landing))
}

pub fn move_spare() {
  @station.move_spare() catch reason {
    refuse(reason)
    return
  }

  remark(none)
  sound.play(if @station.hands == :empty { :stacked(0) } else { :cut })
}

fn record_finish() {
  (number, time) = (@ring, @station.clock)
  seals = earned(@order, @station.stack, @bales_lost, @was_hinted)
  @finish = Finish { time, bales_lost: @bales_lost, was_hinted: @was_hinted, seals }
  @saved_seals.change(it => it.record(number, seals))
  @saved.change(it => it.record(number, time))
  sound.play(:finish)
}

task keep_time {
  run while not @is_paused

  var last_frame = await Window.next_frame()
  loop {
    now = await Window.next_frame()
    if frame_between(last_frame, now) is some(frame) { advance(frame) }
    last_frame = now
  }
}

fn advance(frame: Frame) {
  toppled = @station.advance(frame)
  if not toppled.is_empty() {
    lose(toppled)
    remark(words.collapse(toppled.size))
  }

  now = @station.clock
  @fallen.retain(bale => now - bale.since < debris.lifetime)
}

fn lose(bales: [Weight]) {
  for bale in bales { @fallen.push(Fallen { bale, since: @station.clock }) }
  @bales_lost += bales.size
  sound.play(:fall)
}

task chime_when_steady {
  run while @station.hands.is_holding() and @station.is_steady()

  sound.play(:steady)
}

task creak_when_strained {
  run while @station.is_overstrained() and not @is_paused

  loop {
    sound.play(:creak)
    await sleep(1s)

    // The game stands still in a hidden tab, and so should the noise.
    _ = await Window.next_frame()
  }
}
