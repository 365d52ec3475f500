// The two canvases. The fairground is painted seldom, and the pool over it on every frame.
import browser
import ./draw/bubbles { draw_foam }
import ./draw/children { draw_children }
import ./draw/effects { draw_spray, draw_tool }
import ./draw/fairground { draw_fairground, fairground_height, fairground_width }
import ./draw/frame { draw_portrait }
import ./draw/gauges { draw_seepage, draw_side_counts }
import ./draw/labels { Labels, covered_by, lay_out_labels }
import ./draw/shapes { Pen, fresh_pen, view_width }
import ./game
import ./hand
import ./keys
import ./ride/ride { Ride }
import ./vector { Vector }

// A hidden tab gets no frames, so a long gap between two counts as this many seconds.
const longest_frame = 0.25

// Where the children's labels were last drawn.
var last_labels = List<Labels>()

// Pixels for each unit of the picture. The pool is never larger than the window's shorter side.
fn resolution() -> F64 {
  (width, height) = Window.size()
  (F64(min(width, height)) * window.device_pixel_ratio / view_width).clamp(0.5, 2.0)
}

// Words are drawn larger where the pool is small. The booth takes some of the window, so this goes
// by the pool's own width on the screen.
fn lettering_on(pool: HTMLCanvasElement) -> F64 { (640.0 / F64(pool.client_width)).clamp(1.0, 1.5) }

// The time for colors and gestures that are only decoration, which stand still for anyone who has
// asked for less motion.
fn decoration_time() -> F64 {
  if Window.matches_media("(prefers-reduced-motion: reduce)") { 0.0 } else { game.time }
}

fn draw_scene(pen: Pen, lettering: F64) {
  time = decoration_time()
  if game.portrait is some(portrait) {
    draw_portrait(pen, portrait, time)
  } else {
    @last_labels = draw_pool(pen, game.ride, time, lettering)
  }
}

// Returns where the labels went. If it set a var itself, each call would copy the whole ride.
fn draw_pool(pen: Pen, ride: Ride, time: F64, lettering: F64) -> List<Labels> {
  claim draw_seepage called and draw_side_counts called

  labels = lay_out_labels(ride, lettering, @last_labels)
  draw_foam(pen, ride.foam, time)
  draw_seepage(pen, ride.foam, time)
  draw_side_counts(pen, ride.foam, ride.children, covered_by(labels), lettering)
  for spray in game.sprays { draw_spray(pen, spray, game.time) }
  if hand.aim is some(aim) and game.is_running {
    draw_tool(pen, ride, hand.tool, aim, hand.is_pressing, time)
  }

  draw_children(pen, ride, time, lettering, labels)
  labels
}

fn paint_fairground(canvas: HTMLCanvasElement) {
  pen = fresh_pen(canvas, fairground_width, fairground_height, resolution()) else return
  draw_fairground(pen)
}

fn keep_painted(canvas: HTMLCanvasElement) {
  // A browser that has reset its graphics gives the canvas back blank.
  canvas.on_contextrestored(_ => paint_fairground(canvas))
  loop {
    paint_fairground(canvas)
    await Window.wait_for(["resize"])
  }
}

fn animate(canvas: HTMLCanvasElement) {
  var last_frame = await Window.next_frame()
  loop {
    if fresh_pen(canvas, view_width, view_width, resolution()) is some(pen) {
      draw_scene(pen, lettering_on(canvas))
    }

    now = await Window.next_frame()
    seconds = min((now - last_frame) / 1000.0, longest_frame)
    keys.move_aim(seconds)
    hand.keep_pressing()
    game.advance(seconds)
    last_frame = now
  }
}

// The event gives pixels on the screen, and the pool may be drawn at any size.
fn point_of(event: PointerEvent) -> Vector {
  Vector { x: event.x / event.width - 0.5, y: event.y / event.height - 0.5 } * view_width
}

pub view Stage() {
  <div class="stage">
    <div class="scene">
      <canvas class="fairground" aria-hidden="true" on.mount={await keep_painted(element)}></canvas>
      <Pool/>
    </div>
    <p class="advice" role="status">
      if hand.advice is some(advice) { {advice} }
    </p>
  </div>
}

view Pool() {
  // Only the pointer that pressed last has the hand, so another finger can't move it or let go.
  var holder: Int? = none

  fn press(event: PointerEvent) {
    if event.button != 0 { return }
    @holder = event.id
    hand.release()
    hand.aim_at(point_of(event))
    hand.press()
  }

  fn follow(event: PointerEvent) {
    if @holder is none or @holder == event.id { hand.aim_at(point_of(event)) }
  }

  fn lift(event: PointerEvent) {
    if @holder != event.id { return }
    @holder = none
    hand.release()
    if event.touch { hand.aim_at(none) }
  }

  <canvas
    id="pool"
    role={if game.phase == :riding { "application" } else { "img" }}
    aria-label={if game.phase == :finished { "The group portrait" } else { "The pool" }}
    tabindex={if game.phase == :riding { 0 } else { -1 }}
    autofocus={game.phase == :riding and not game.is_paused}
    on.keydown={keys.key_down(event)}
    on.keyup={keys.key_up(event)}
    on.blur={keys.release_all()}
    on.mount={await animate(element)}
    on.pointerdown={press(event)}
    on.pointermove={follow(event)}
    on.pointerup={lift(event)}
    on.pointercancel={lift(event)}
    on.pointerleave={if @holder is none { hand.aim_at(none) }}
    on.contextmenu={if hand.is_pressing { event.prevent_default() }}
  ></canvas>
}
