// Turns a pointer's presses and moves into a chain. A drag lifts its word when it's let go. Taps
// build one up, and tapping its last letter again lifts it.
import ../picture/layout { Point, center_of }
import ../rules/grid { Cell }
import ../rules/search
import ../words/words
import ./game
import ./selection

// A drag has to come nearer a jellyfish's middle than a press, or it would catch on the corners of
// those that it passes.
const press_reach = 34.0
const drag_reach = 23.0
const drag_step = 8.0

// `chain` is what was traced after this pointer's last press or move.
data Gesture {
  pointer: Int,
  at: Point,
  chain: List<Cell>,
  began_on_last: Bool,
  began_on_hint: Bool,
  has_dragged: Bool = false,
}

var gesture: Gesture? = none

fn cell_near(point: Point, reach: F64) -> Cell? {
  nearest = try search.stuck_cells(game.night.bay)
    .min_by(cell => center_of(cell).distance_to(point).ordered_bits())
  if center_of(nearest).distance_to(point) <= reach { nearest } else { none }
}

// A second finger is ignored while the first is down.
pub fn begin(pointer: Int, point: Point) {
  if game.is_over { return }
  if @gesture is some(held) and held.pointer != pointer { return }
  cell = cell_near(point, press_reach) else {
    selection.press_open_water()
    return
  }

  (began_on_last, began_on_hint) = (selection.cells.last() == cell, copy selection.is_hint)

  // A tap on a hint's last jellyfish lifts it, so that press waits until it turns out to be a drag.
  if not (began_on_hint and began_on_last) { selection.press(cell) }
  @gesture = Gesture { pointer, at: point, chain: selection.cells, began_on_last, began_on_hint }
}

// A quick drag is reported in long jumps, so this walks along each one.
pub fn move(pointer: Int, point: Point) {
  var held = gesture_of(pointer) else return
  if held.began_on_hint and held.began_on_last and held.chain.last() is some(pressed) {
    if center_of(pressed).distance_to(point) <= press_reach { return }
    selection.clear()
    selection.press(pressed)
    held.began_on_last = false
  }

  before = copy selection.cells
  steps = (held.at.distance_to(point) / drag_step).ceil().to_int_clamped(1, 500)
  for step in 1..=steps {
    passed = held.at.toward(point, F64(step) / F64(steps))
    if cell_near(passed, drag_reach) is some(cell) { selection.slide_to(cell) }
  }

  @gesture = Gesture {
    ..held,
    at: point,
    chain: selection.cells,
    has_dragged: held.has_dragged or selection.cells != before,
  }
}

pub fn end(pointer: Int) {
  held = gesture_of(pointer) else return
  @gesture = none
  if held.has_dragged {
    // Dragging back to the first letter is the way to change your mind.
    if selection.cells.size == 1 { selection.clear() } else { selection.lift() }
  } else if held.began_on_last {
    if selection.cells.size < words.shortest { selection.drop_last() } else { selection.lift() }
  }
}

pub fn cancel(pointer: Int) {
  if gesture_of(pointer) is none { return }
  @gesture = none
  selection.clear()
}

// A pointer that's still down does nothing more until it's pressed again.
pub fn forget() { @gesture = none }

fn gesture_of(pointer: Int) -> Gesture? {
  forget_if_overtaken()
  held = try @gesture
  if held.pointer == pointer { held } else { none }
}

// A hint that comes during a drag, or a key during one that began on a hint, can trace jellyfish
// that the drag never passed. Letting go mustn't lift those.
fn forget_if_overtaken() {
  held = @gesture else return
  if (held.began_on_hint or selection.is_hint) and selection.cells != held.chain { forget() }
}
