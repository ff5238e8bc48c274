// How a chain grows and shrinks under a finger. Whatever the finger does, it stays a chain.
import ./grid { Cell, has_no_repeats, is_unbroken }

pub type Trace { pub readonly cells: List<Cell> }
  claim is_unbroken(@cells) and has_no_repeats(@cells)

pub fn Trace.new() -> Trace { Trace { cells: [] } }

pub fn Trace.of(cells: [Cell]) -> Trace? {
  if grid.is_chain(cells) { Trace { cells } } else { none }
}

// Pressing a jellyfish goes back to it if it's in the chain, adds it if it's within reach, and
// otherwise begins a new chain there.
pub fn Trace.press(edit self, cell: Cell) {
  claim @cells.last() == cell

  if @cells.find(cell) is some(place) {
    @cells.truncate(place + 1)
  } else if @reaches(cell) {
    @cells.push(cell)
  } else {
    @cells = [cell]
  }
}

// Sliding is more cautious, since a finger brushes past things. It only goes back by one step, and
// never begins a new chain.
pub fn Trace.slide_to(edit self, cell: Cell) {
  if @cells.get(@cells.size - 2) == cell {
    @drop_last()
  } else if @reaches(cell) and not @cells.has(cell) {
    @cells.push(cell)
  }
}

pub fn Trace.drop_last(edit self) { _ = @cells.pop() }

fn Trace.reaches(self, cell: Cell) -> Bool { @cells.last() is some(last) and last.touches(cell) }
