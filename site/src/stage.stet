// The canvas that shows the ring, and the tags that are pinned to its fields.
import browser
import icons { Icon }
import page
import vectors { vec2 }
import ./draw/camera { Camera, Pixel }
import ./draw/grain { ripeness }
import ./draw/scene
import ./draw/targets { Target, tag_position, target_at }
import ./game
import ./rules/balance { Pin }
import ./rules/fields { Field, field_count }
import ./rules/moves { Move }
import ./words

var size: Pixel = vec2(0.0, 0.0)

// The size of the box that the style sheet leaves for the tags, in the middle of the stage.
var room: Pixel = vec2(0.0, 0.0)

var aimed: Target? = none

var prefers_stillness = false

live viewpoint = if @prefers_stillness { still_view() } else { moving_view() }

fn moving_view() -> Camera {
  (pin, clock) = (game.station.pin(), game.station.clock)
  inside = Camera.inside(@size, pin, clock)
  finish = game.finish else return inside
  inside.drawn_back(pin, clock - finish.time)
}

// For someone who has asked for less motion, the ring and the stars hold still. The stack sways as
// ever.
fn still_view() -> Camera {
  centered = Pin { x: 0, y: 0 }
  inside = Camera.inside(@size, centered, 0)
  if game.finish is none { inside } else { inside.drawn_back(centered, camera.upright_again) }
}

pub view Stage() {
  <div class="stage" class.aimed={@aimed is not none} on.pointerleave={aim(none)}>
    // A press on the picture only repeats what a button does, so the keyboard doesn't need it.
    <div
      class="picture"
      role="presentation"
      on.click={press(event)}
      on.pointermove={aim(target_of(event))}
    >
      <canvas
        id="ring"
        role="img"
        aria-label="The inside of a turning ring, with fields overhead and a lamp at its hub"
        on.mount={await animate(element)}
      ></canvas>
    </div>
    <div id="room" class="room"></div>
    if @size.x > 0.0 and game.finish is none {
      for field in 0..field_count { <FieldTag field={field}/> }
    }
  </div>
}

fn target_of(event: PointerEvent) -> Target? {
  if game.finish is none { target_at(@viewpoint, vec2(event.x, event.y)) } else { none }
}

fn aim(target: Target?) {
  if target == @aimed { return }
  @aimed = target
  game.hover(if target is some(:field(field)) { field } else { none })
}

fn press(event: PointerEvent) {
  target = target_of(event) else return
  match target {
    :field(field) => game.work(field)
    :tower => game.set_bale()
  }
}

view FieldTag(field: Field) {
  live at = tag_position(@viewpoint, field, @room)
  live plot = game.station.fields.plots[field]
  live move = Move.on(field, game.station.fields, game.tool)
  live is_ripe = @plot?.is_ripe() else false
  live is_wanted = game.order.wants_cut(game.station, field)

  <button
    id="field-{field + 1}"
    class="tag plain"
    class.ripe={@is_ripe}
    class.wanted={@is_wanted}
    class.bare={@plot is none}
    class.doomed={@move is :plow(_) and @plot is not none}
    style.translate="{@at.x.round()}px {@at.y.round()}px"
    on.click={game.work(field)}
    on.pointerenter={aim(Target.field(field))}
    on.focus={if is_focus_visible() { game.hover(field) }}
    on.blur={game.stop_hovering(field)}
  >
    <span class="key"><span class="sr-only">"Field "</span>"{field + 1}"</span>
    <b>
      match @move {
        :sow(_, _) => "Sow"
        :plow(_) => if @plot is none { "Bare" } else { "Plow" }
        :cut(_) => if @is_ripe { "Cut" } else { {@plot?.crop.title else ""} }
      }
    </b>
    if @plot is some(planting) {
      if @is_ripe { <b class="crop">{planting.crop.title}</b> }
      <small>{words.grams(planting.mass())}</small>
      <span class="growth" style.width="{(100.0 * ripeness(planting)).round()}%"></span>
    }
    if @is_wanted {
      <span class="mark"><Icon name={icons.star}/><span class="sr-only">"wanted next"</span></span>
    }
  </button>
}

// A click leaves the focus on a tag too, long after the pointer has moved on.
fn is_focus_visible() -> Bool { not Window.find(":focus-visible", "id").is_empty() }

fn animate(canvas: HTMLCanvasElement) {
  pen = canvas.get_context("2d") else return
  loop {
    @size = fit(canvas, pen)
    if page.rect("#room") is some(box) { @room = vec2(box.width, box.height) }
    @prefers_stillness = Window.matches_media("(prefers-reduced-motion: reduce)")
    scene.draw(pen, @viewpoint, game.station, game.order, game.fallen)
    _ = await Window.next_frame()
  }
}

// Gives a canvas a pixel for each of the screen's, and returns its size in CSS pixels.
fn fit(canvas: HTMLCanvasElement, pen: CanvasRenderingContext2D) -> Pixel {
  shown = vec2(F64(canvas.client_width), F64(canvas.client_height))
  density = window.device_pixel_ratio
  width = (shown.x * density).round().to_int_clamped()
  height = (shown.y * density).round().to_int_clamped()
  if canvas.width != width { canvas.width = width }
  if canvas.height != height { canvas.height = height }
  pen.set_transform(density, 0, 0, density, 0, 0)
  shown
}
