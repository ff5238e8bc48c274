import ./layout { Layout, center_of }
import ../rules/forecast { Forecast }
import ../rules/grid { Cell }
import ../rules/jelly { spelling }
import ../rules/sample_bays { bay_with, cells }

fn facts_of(night: Night) -> Facts {
  layout = Layout { width: 800.0, height: 800.0 }
  Facts { layout, night, traced: [], is_word: false, forecast: Forecast(night, []) }
}

fn night_with(piles: [Str]) -> Night { Night.resuming(bay_with(piles), [[], []]) }

test "a lifted word flies off in order, and what was above it sinks" {
  var night = night_with(["aesx"]), motion = Motion()
  motion.advance(facts_of(night), 10.0)
  expect night.play(:lift(cells([(0, 2), (0, 1), (0, 0)])))
  motion.advance(facts_of(night), 0.1)
  expect motion.flights.map(flight => spelling(flight.jellies)) == ["sea"]

  motion.advance(facts_of(night), 10.0)
  expect motion.flights.is_empty() and motion.sprites.keys() == [3]
  expect motion.sprites.values()[0].at.distance_to(center_of(Cell { lane: 0, row: 0 })) < 0.01
}

test "of two words that were lifted between frames, only the second flies" {
  var night = night_with(["sea", "bay"]), motion = Motion()
  motion.advance(facts_of(night), 1.0)
  for lane in 0..2 {
    expect night.play(:lift(cells([(lane, 0), (lane, 1), (lane, 2)])))
  }

  motion.advance(facts_of(night), 0.1)
  expect motion.flights.map(flight => spelling(flight.jellies)) == ["bay"]
}

test "a new night leaves nothing of the old one" {
  var motion = Motion()
  motion.advance(facts_of(night_with(["old"])), 1.0)
  motion.advance(facts_of(night_with(["up"])), 1.0)
  expect spelling(motion.sprites.values().map(sprite => sprite.jelly)) == "up"
  expect motion.flights.is_empty()
}
