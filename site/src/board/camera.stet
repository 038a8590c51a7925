// Which part of the board is in sight. Until someone pans or zooms, it shows everything.
import extra/gestures { Motion, Placement }
import ../desk
import ./layout { Layout, Point }

const margin = 20.0

// The hint and the zoom buttons are along the bottom.
const bottom_margin = 48.0
const max_fitted_scale = 1.2
const max_scale = 2.5

pub live layout = Layout(desk.plan, desk.current.rounds)

var frame = (900.0, 700.0)
var chosen: Placement? = none

live fitted = fit(@layout, @frame.0, @frame.1)

pub live placement = @chosen else @fitted
pub live can_zoom_in = @placement.scale < max_scale
pub live can_zoom_out = @chosen is not none

fn fit(layout: Layout, frame_width: F64, frame_height: F64) -> Placement {
  (width, height) = (F64(layout.width()), F64(layout.height()))
  room = min((frame_width - 2.0 * margin) / width, (frame_height - margin - bottom_margin) / height)
  scale = room.clamp(0.05, max_fitted_scale)
  Placement { x: (frame_width - width * scale) / 2.0, y: margin, scale }
}

pub fn set_frame(width: F64, height: F64) { @frame = (width, height) }

pub fn follow(motion: Motion) {
  var moved = @placement
  moved.follow(motion, min_scale: min(@fitted.scale, 0.5), max_scale: max_scale)
  @chosen = moved
}

pub fn press_key(event: KeyEvent) {
  motion = gestures.key(event, @frame.0, @frame.1) else return
  event.prevent_default()
  if motion.scale == 1.0 { follow(motion) } else { zoom(motion.scale) }
}

// The buttons ask to double or halve the scale. The square root makes that take two presses, for
// finer steps. "Show all" asks for 0, whose square root is still 0.
pub fn press_zoom_button(factor: F64) { zoom(factor.sqrt()) }

pub fn show_all() { @chosen = none }

// Zooms about the middle of the frame. Zooming out stops at the whole board.
fn zoom(factor: F64) {
  if @placement.scale * factor <= @fitted.scale { return show_all() }
  follow(Motion { x: @frame.0 / 2.0, y: @frame.1 / 2.0, scale: factor })
}

// The point of the board that's drawn at this position in the frame.
pub fn point_under(x: F64, y: F64) -> Point {
  (board_x, board_y) = @placement.point_under(x, y)
  limit = 1_000_000
  Point { x: board_x.to_int_clamped(-limit, limit), y: board_y.to_int_clamped(-limit, limit) }
}

// Pans until a box in the frame is in sight above `floor`, and keeps the zoom. If it's in sight
// already, the board stays as it is, and goes on fitting the window.
pub fn bring_into_view(x: F64, y: F64, width: F64, height: F64, floor: F64) {
  (dx, dy) = (shift(x, width, @frame.0), shift(y, height, floor))
  if dx == 0.0 and dy == 0.0 { return }
  @chosen = Placement { ..@placement, x: @placement.x + dx, y: @placement.y + dy }
}

// How far something has to move to lie between 0 and `room`. If it's too large, its start shows.
fn shift(start: F64, size: F64, room: F64) -> F64 {
  if 0.0 <= start and start + size <= room { return 0.0 }
  gap = ((room - size) / 2.0).clamp(0.0, margin)
  if start < 0.0 or size > room { gap - start } else { room - gap - size - start }
}

expect [0.0, 300.0, -50.0, 350.0].map(start => shift(start, 100.0, 400.0))
  == [0.0, 0.0, 70.0, -70.0]

expect shift(90.0, 500.0, 400.0) == -90.0
