// Turns a pointer's presses and moves into a chain. A drag lifts its word when it's let go. Taps
// build one up, and tapping its last letter again lifts it. That lifts a hint too, but any other
// press on a hint, or a drag from its last letter, begins a new chain.
import ../picture/layout { Point, center_of }
import ../rules/grid { Cell }
import ../rules/search
import ../words/words
import ./game
import ./selection

// A drag has to come nearer a jellyfish's middle than a press, or it would catch on the corners of
// those that it passes.
const press_reach = 34.0
const drag_reach = 23.0
const drag_step = 8.0

// What a press has become so far, which decides what letting go will do.
type Phase =
  // It has pressed a jellyfish, and done nothing since.
  | press
  // It came down on the last jellyfish of the player's own chain.
  | tap_on_last
  // It came down on a hint's last jellyfish, and hasn't left it. The hint is still traced.
  | tap_on_hint_end(Cell)
  // It has changed the chain by moving.
  | drag

// A pointer that's down. `last_traced` is the chain as its last press or move left it. That and
// `began_on_hint` are only there to tell when it has been overtaken.
data Gesture { pointer: Int, at: Point, phase: Phase, last_traced: List<Cell>, began_on_hint: Bool }

var gesture: Gesture? = none

fn cell_near(point: Point, reach: F64) -> Cell? {
  nearest = try search.stuck_cells(game.night.bay)
    .min_by(cell => center_of(cell).distance_to(point).ordered_bits())
  if center_of(nearest).distance_to(point) <= reach { nearest } else { none }
}

// A second finger is ignored while the first is down.
pub fn begin(pointer: Int, point: Point) {
  if game.is_over { return }
  if @gesture is some(held) and held.pointer != pointer { return }
  cell = cell_near(point, press_reach) else {
    selection.press_open_water()
    return
  }

  (phase, began_on_hint) = (first_phase(cell), copy selection.is_hint)
  if phase is not :tap_on_hint_end(_) { selection.press(cell) }
  @gesture = Gesture { pointer, at: point, phase, last_traced: selection.cells, began_on_hint }
}

fn first_phase(pressed: Cell) -> Phase {
  if selection.cells.last() != pressed { return :press }
  if selection.is_hint { :tap_on_hint_end(pressed) } else { :tap_on_last }
}

pub fn move(pointer: Int, point: Point) {
  forget_if_overtaken()
  var held = gesture_of(pointer) else return
  if held.phase is :tap_on_hint_end(pressed) {
    if center_of(pressed).distance_to(point) <= press_reach { return }

    // It wasn't a tap after all, so it begins a new chain where it came down.
    selection.clear()
    selection.press(pressed)
    held.phase = :press
  }

  before = copy selection.cells
  slide(held.at, point)
  if selection.cells != before { held.phase = :drag }
  @gesture = Gesture { ..held, at: point, last_traced: selection.cells }
}

// A quick drag is reported in long jumps, so this walks along each one.
fn slide(from: Point, to: Point) {
  steps = (from.distance_to(to) / drag_step).ceil().to_int_clamped(1, 500)
  for step in 1..=steps {
    passed = from.toward(to, F64(step) / F64(steps))
    if cell_near(passed, drag_reach) is some(cell) { selection.slide_to(cell) }
  }
}

pub fn end(pointer: Int) {
  forget_if_overtaken()
  held = gesture_of(pointer) else return
  forget()
  match held.phase {
    :press => {}
    :tap_on_last if selection.cells.size < words.shortest => selection.drop_last()
    // Dragging back to the first letter is the way to change your mind.
    :drag if selection.cells.size == 1 => selection.clear()
    :tap_on_last | :tap_on_hint_end(_) | :drag => selection.lift()
  }
}

pub fn cancel(pointer: Int) {
  forget_if_overtaken()
  if gesture_of(pointer) is none { return }
  forget()
  selection.clear()
}

fn gesture_of(pointer: Int) -> Gesture? {
  held = try @gesture
  if held.pointer == pointer { held } else { none }
}

// A pointer that's still down does nothing more until it's pressed again.
pub fn forget() { @gesture = none }

// A hint that comes during a drag, or a key during one that began on a hint, can trace jellyfish
// that the drag never passed. Letting go mustn't lift those.
fn forget_if_overtaken() {
  held = @gesture else return
  if (held.began_on_hint or selection.is_hint) and selection.cells != held.last_traced { forget() }
}
