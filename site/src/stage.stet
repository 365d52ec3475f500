// The two canvases. The fairground is painted once, and the pool over it on every frame.
import browser
import ./draw/bubbles { draw_foam }
import ./draw/fairground { draw_fairground, fairground_height, fairground_width }
import ./draw/shapes { Pen, fresh_pen }
import ./draw/children { draw_children }
import ./draw/gauges { draw_seepage, draw_side_counts }
import ./game

// The pool's canvas shows a square this wide.
const pool_view = 800.0

// Pixels for each unit of the picture. The pool is never larger than the window's shorter side.
fn resolution() -> F64 {
  (width, height) = Window.size()
  (F64(min(width, height)) * window.device_pixel_ratio / pool_view).clamp(0.5, 2.0)
}

// Words are drawn larger where the pool is small.
fn lettering() -> F64 {
  (width, height) = Window.size()
  (640.0 / F64(min(width, height))).clamp(1.0, 1.5)
}

fn draw_pool(pen: Pen) {
  draw_foam(pen, game.ride.foam, game.time)
  draw_seepage(pen, game.ride.foam, game.time)
  draw_side_counts(pen, game.ride.foam, game.ride.children, lettering())
  draw_children(pen, game.ride, game.time, lettering())
}

fn keep_painted(canvas: HTMLCanvasElement) {
  loop {
    pen = fresh_pen(canvas, fairground_width, fairground_height, resolution()) else return
    draw_fairground(pen)
    await Window.wait_for(["resize"])
  }
}

fn animate(canvas: HTMLCanvasElement) {
  var last_frame = await Window.next_frame()
  loop {
    if fresh_pen(canvas, pool_view, pool_view, resolution()) is some(pen) { draw_pool(pen) }

    now = await Window.next_frame()
    game.advance((now - last_frame) / 1000.0)
    last_frame = now
  }
}

pub view Stage() {
  <div class="stage">
    <div class="scene">
      <canvas class="fairground" aria-hidden="true" on.mount={await keep_painted(element)}></canvas>
      <canvas id="pool" role="img" aria-label="The pool" on.mount={await animate(element)}></canvas>
    </div>
  </div>
}
