import ../rules/current { Offset }

test "cells are drawn touching just when the rules say that they touch" (a: Cell, b: Cell) {
  distance = center_of(a).distance_to(center_of(b))
  expect a.touches(b) == distance.is_near(jelly_width, 0.1)
  expect a == b or distance > jelly_width - 0.1
}

test "the intake and the town fit on a phone and on a wide screen" {
  layout = each(Layout { width: 320.0, height: 700.0 }, Layout { width: 1900.0, height: 500.0 })
  corner = layout.to_pixels(Point { x: -intake_half_width, y: horizon_y - 90.0 })
  expect corner.x >= 0.0 and corner.y >= 0.0
  expect layout.from_pixels(corner).distance_to(Point { x: -246.0, y: -656.0 }) < 0.001
}

fn drifting_across(offsets: [Offset]) -> List<F64> {
  jellies = List.filled_by(offsets.size, id => Jelly {
    id,
    letter: 'a',
    offset: offsets[id],
    is_golden: false,
  })

  Layout { width: 1600.0, height: 775.0 }.drift_places(jellies).map(place => place.x.round())
}

// They use 94% of the open water, which is 860 wide here.
test "a drifting jellyfish is drawn as far across as it came in, unless two would overlap" {
  expect drifting_across([750, 0, 500]) == [202.0, -404.0, 0.0]
  expect drifting_across([910, 900]) == [202.0, -202.0]
}
