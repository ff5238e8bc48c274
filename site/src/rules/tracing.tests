import ./sample_bays { bay_with, cells }

fn along_the_screens() -> Trace {
  Trace.of(cells([(0, 0), (1, 0), (2, 0), (3, 0)])) else panic("that's a chain")
}

test "a press adds a neighbor, goes back to a link, or begins again" {
  var trace = along_the_screens()
  trace.press(Cell { lane: 3, row: 1 })
  expect trace.cells.size == 5
  trace.press(Cell { lane: 1, row: 0 })
  expect trace.cells == cells([(0, 0), (1, 0)])
  trace.press(Cell { lane: 7, row: 2 })
  expect trace.cells == cells([(7, 2)])
}

test "a slide goes back one step, and ignores older links and far cells" {
  var trace = along_the_screens()
  for cell in cells([(1, 0), (3, 0), (7, 2)]) { trace.slide_to(cell) }
  expect trace == along_the_screens()
  trace.slide_to(Cell { lane: 2, row: 0 })
  expect trace.cells == cells([(0, 0), (1, 0), (2, 0)])
}

test "a slip outlasts a slide back past it, and is taken back in its turn" {
  night = Night.resuming(bay_with(["t", "r", "e", "e"]), [[]])
  var trace = along_the_screens()
  trace.type_letter(night, 'z')
  trace.slide_to(Cell { lane: 2, row: 0 })
  trace.type_letter(night, 'e')
  trace.take_back(night)
  expect trace.cells.size == 3 and trace.has_unseen_slip()
  trace.take_back(night)
  expect trace.cells.size == 3 and not trace.has_unseen_slip()
}

test "a hint stays one until a key changes its chain" {
  has_other_chain = each(false, true)
  night = Night.resuming(bay_with(["tree", "", if has_other_chain { "tree" } else { "" }]), [[]])
  var trace =
    Trace.of(cells([(0, 0), (0, 1), (0, 2), (0, 3)]), is_hint: true) else panic("that's a chain")
  trace.type_letter(night, 'z')
  trace.take_back(night)
  expect trace.is_hint
  trace.move_to_other_chain(night.bay)
  expect trace.is_hint == not has_other_chain
}
