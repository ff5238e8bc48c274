// The honeycomb in which jellyfish pile up, and what it means for them to touch.

pub const lane_count = 9
pub const lane_depth = 6

// Each lane ends in one screen, and has one pump behind it.
pub type Lane = Int where 0 <= it < lane_count

// Row 0 lies against the screen.
pub type Row = Int where 0 <= it < lane_depth

pub data Cell { lane: Lane, row: Row }

// How far a cell is from the screens, in half jellyfish. Every other lane is set half a jellyfish
// further out, so that the piles nest together.
pub fn Cell.height(self) -> Int { 2 * @row + @lane % 2 }

pub fn Cell.touches(self, other: Cell) -> Bool {
  // Two round jellyfish touch when their centers are exactly one width apart. Lanes are √3 half
  // widths apart, so this is Pythagoras. It doesn't call `height`, which it's checking.
  spec across = @lane - other.lane
  spec up = 2 * (@row - other.row) + @lane % 2 - other.lane % 2
  claim result == (3 * across * across + up * up == 4)

  match (@lane - other.lane).abs() {
    0 => (@row - other.row).abs() == 1
    1 => (@height() - other.height()).abs() == 1
    else => false
  }
}

// Whether each cell touches the one before it, and none comes twice.
pub fn is_chain(cells: [Cell]) -> Bool {
  claim result == (is_unbroken(cells) and has_no_repeats(cells))

  for i in 1..cells.size {
    if not cells[i - 1].touches(cells[i]) or cells[..i].has(cells[i]) { return false }
  }

  true
}

pub spec fn is_unbroken(cells: [Cell]) -> Bool {
  every i in 1..cells.size { cells[i - 1].touches(cells[i]) }
}

pub spec fn has_no_repeats(cells: [Cell]) -> Bool {
  every later in 0..cells.size {
    every earlier in 0..later { cells[earlier] != cells[later] }
  }
}

pub proof fn a_chain_fits_the_grid(cells: [Cell]) {
  require has_no_repeats(cells)
  claim cells.size <= lane_count * lane_depth

  pigeonhole_in_range(cells, cell => cell.lane * lane_depth + cell.row, 0, lane_count * lane_depth)
}
