// What the pointer is doing on the board: panning it, moving a card or drawing a wire. A wire is
// drawn either by dragging, or by clicking one end and then the other, as a keyboard can too.
import extra/gestures
import widgets/toasts
import ../desk
import ../editing
import ../rules/plan { Source, StageId, Target }
import ../words
import ./camera
import ./layout { Point }

pub type Grip = wire(Source) | card(StageId)

var pointers = gestures.Pointers.new()

// What the pointer went down on, and whether it has moved since.
var grip: Grip? = none
var began_on_background = false
var has_moved = false

// A wire that was picked up by a click, and is waiting for a second.
var picked: Source? = none

pub var pointer: Point? = none

live dragged = if @has_moved { @grip } else { none }
live wire_in_hand = if @dragged is some(:wire(from)) { some(from) } else { @picked }

// Undo or another tab may have removed the wire's source meanwhile.
pub live wire = if @wire_in_hand is some(from) and desk.plan.has_source(from) {
  some(from)
} else {
  none
}

pub live aimed_at = if @wire is some(from) and @pointer is some(point) {
  landing(from, point)
} else {
  none
}

// A wire's own card isn't a target, or a click that slipped would be refused as a loop.
fn landing(from: Source, point: Point) -> Target? {
  to = try camera.layout.target_at(point)
  if from is :place(first, _) and to is :seat(second, _) and first == second { none } else { to }
}

pub live is_dragging = @dragged is not none

pub live card = if @dragged is some(:card(id)) and desk.plan.stages.has(id) {
  some(id)
} else {
  none
}

// A piece calls this at its own pointerdown, which then goes on to the board's `press`. It also
// needs an empty `on.pointermove`. An element that has both handlers holds the pointer from the
// press on, so a click still counts if it slips just off the piece's edge.
pub fn grab(event: PointerEvent, piece: Grip) {
  if event.button == 0 and @pointers.count() == 0 { @grip = piece }
}

pub fn press(event: PointerEvent) {
  if event.button == 2 { return }
  @pointers.press(event)
  @began_on_background = event.target_is_self

  // A second finger turns the gesture into a pinch.
  if @pointers.count() > 1 { @grip = none } else { @has_moved = false }
}

pub fn move(event: PointerEvent) {
  @pointer = camera.point_under(event.x, event.y)
  motion = @pointers.move(event) else return
  @has_moved = true
  if @grip is none { camera.follow(motion) } else { @picked = none }
}

// Returns whether it was a tap or a click on the background.
pub fn lift(event: PointerEvent) -> Bool {
  is_tap = @pointers.lift(event)
  if @dragged is some(piece) and is_inside(event) {
    drop(piece, camera.point_under(event.x, event.y))
  }

  @grip = none
  if event.touch { @pointer = none }
  is_tap and @began_on_background
}

fn is_inside(event: PointerEvent) -> Bool {
  0.0 <= event.x <= event.width and 0.0 <= event.y <= event.height
}

pub fn interrupt(event: PointerEvent) {
  @pointers.cancel(event)
  (@grip, @pointer) = (none, none)
}

pub fn leave() { @pointer = none }

// Lets go of whatever is held. A pointer that's still down then does nothing more.
pub fn let_go() {
  (@grip, @picked) = (none, none)
  @pointers = gestures.Pointers.new()
}

// The browser ends a drag with a click on what was dragged, which mustn't count as one.
pub fn is_click(event: PointerEvent) -> Bool { event.click_count == 0 or not @has_moved }

pub fn pick_up(from: Source) {
  @picked = if @picked == from { none } else { from }
}

// Ends the wire that's in hand here. If that's refused, it stays in hand for another try.
pub fn plug_in(to: Target) {
  if @wire is some(from) and connect(from, to) { @picked = none }
}

fn drop(piece: Grip, point: Point) {
  match piece {
    :wire(from) => if landing(from, point) is some(to) { connect(from, to) }
    :card(id) => {
      gap = camera.layout.gap_at(point, id)
      editing.change(:move_stage(id, gap.round, gap.row))
    }
  }
}

// Makes a wire, and says what became of one that it pushed out.
pub fn connect(from: Source, to: Target) -> ignorable Bool {
  displaced = desk.feeders.get(to)
  if not editing.change(:wire(from, to)) { return false }
  if displaced is some(other) and other != from {
    name = words.source(desk.plan, other)
    if desk.plan.wires.get(other) is some(end) {
      toasts.show("Swapped. {name} now goes to {words.target(desk.plan, end)}.")
    } else {
      toasts.show("{name} now leads nowhere.", kind: :warning)
    }
  }

  true
}
