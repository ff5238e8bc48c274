import ./sample_bays { cells }

fn neighbors(cell: Cell) -> List<Cell> {
  var found = List<Cell>()
  for lane in 0..lane_count {
    for row in 0..lane_depth {
      if cell.touches(Cell { lane, row }) { found.push(Cell { lane, row }) }
    }
  }

  found
}

test "a jellyfish in the middle of the piles touches six others" {
  expect neighbors(Cell { lane: 2, row: 2 })
    == cells([(1, 1), (1, 2), (2, 1), (2, 3), (3, 1), (3, 2)])
  expect neighbors(Cell { lane: 3, row: 2 })
    == cells([(2, 2), (2, 3), (3, 1), (3, 3), (4, 2), (4, 3)])
}

test "one in a corner touches two" {
  expect neighbors(Cell { lane: 0, row: 0 }) == cells([(0, 1), (1, 0)])
}

test "a chain may wind, but may not jump or cross itself" {
  expect is_chain(cells([(0, 0), (1, 0), (0, 1), (1, 1)]))
  expect not is_chain(cells([(0, 0), (1, 1)]))
  expect not is_chain(cells([(0, 0), (1, 0), (0, 1), (0, 0)]))
  expect not is_chain(cells([(4, 4), (4, 4)]))
}
