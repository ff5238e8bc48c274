// Turns a pointer's presses and moves into a chain. A drag lifts its word when it's let go. Taps
// build one up, and tapping its last letter again lifts it.
import ../picture/layout { Point, center_of }
import ../rules/grid { Cell }
import ../rules/search
import ../words/words
import ./game
import ./selection

// A drag has to come nearer a jellyfish's middle than a press, or it would catch on the corners of
// those that it passes.
const press_reach = 34.0
const drag_reach = 23.0
const drag_step = 8.0

data Gesture { pointer: Int, at: Point, began_on_last: Bool, has_dragged: Bool = false }

var gesture: Gesture? = none

fn cell_near(point: Point, reach: F64) -> Cell? {
  nearest = try search.stuck_cells(game.night.bay)
    .min_by(cell => center_of(cell).distance_to(point).ordered_bits())
  if center_of(nearest).distance_to(point) <= reach { nearest } else { none }
}

// A second finger is ignored while the first is down.
pub fn begin(pointer: Int, point: Point) {
  if game.is_over { return }
  if @gesture is some(held) and held.pointer != pointer { return }
  cell = cell_near(point, press_reach) else {
    selection.press_open_water()
    return
  }

  @gesture = Gesture { pointer, at: point, began_on_last: selection.cells.last() == cell }
  selection.press(cell)
}

// A quick drag is reported in long jumps, so this walks along each one.
pub fn move(pointer: Int, point: Point) {
  held = gesture_of(pointer) else return
  before = copy selection.cells
  steps = (held.at.distance_to(point) / drag_step).ceil().to_int_clamped(1, 500)
  for step in 1..=steps {
    passed = held.at.toward(point, F64(step) / F64(steps))
    if cell_near(passed, drag_reach) is some(cell) { selection.slide_to(cell) }
  }

  @gesture = Gesture {
    ..held,
    at: point,
    has_dragged: held.has_dragged or selection.cells != before,
  }
}

pub fn end(pointer: Int) {
  held = gesture_of(pointer) else return
  @gesture = none
  if held.has_dragged {
    // Dragging back to the first letter is the way to change your mind.
    if selection.cells.size == 1 { selection.clear() } else { selection.lift() }
  } else if held.began_on_last {
    if selection.cells.size < words.shortest { selection.drop_last() } else { selection.lift() }
  }
}

pub fn cancel(pointer: Int) {
  if gesture_of(pointer) is none { return }
  @gesture = none
  selection.clear()
}

// A pointer that's still down does nothing more until it's pressed again.
pub fn forget() { @gesture = none }

fn gesture_of(pointer: Int) -> Gesture? {
  held = try @gesture
  if held.pointer == pointer { held } else { none }
}
