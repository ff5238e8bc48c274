import ./layout { Layout, center_of }
import ../rules/forecast { Forecast }
import ../rules/grid { Cell, Lane }
import ../rules/jelly { spelling }
import ../rules/judging
import ../rules/sample_bays { bay_with, cells }
import ../rules/sample_nights { ground_called }
import ../rules/search
import ../rules/swarm { Seed, Tide }

fn facts_of(night: Night) -> Facts {
  layout = Layout { width: 800.0, height: 800.0 }
  Facts { layout, night, traced: [], is_word: false, forecast: Forecast(night, []) }
}

fn night_with(piles: [Str]) -> Night { Night.resuming(bay_with(piles), [[], []]) }

test "a lifted word flies off in order, and what was above it sinks" {
  var night = night_with(["aesx"]), motion = Motion()
  motion.advance(facts_of(night), 10.0)
  expect night.play(:lift(cells([(0, 2), (0, 1), (0, 0)])))
  motion.advance(facts_of(night), 0.1)
  expect motion.flights.map(flight => spelling(flight.jellies)) == ["sea"]

  motion.advance(facts_of(night), 10.0)
  expect motion.flights.is_empty() and motion.sprites.keys() == [3]
  expect motion.sprites.values()[0].at.distance_to(center_of(Cell { lane: 0, row: 0 })) < 0.01
}

test "of two words that were lifted between frames, only the second flies" {
  var night = night_with(["sea", "bay"]), motion = Motion()
  motion.advance(facts_of(night), 1.0)
  for lane in 0..2 {
    expect night.play(:lift(cells([(lane, 0), (lane, 1), (lane, 2)])))
  }

  motion.advance(facts_of(night), 0.1)
  expect motion.flights.map(flight => spelling(flight.jellies)) == ["bay"]
}

test "an answer flies off with its 500" {
  var motion = Motion()
  for script in ["2 .", "2 . ground"] {
    motion.advance(facts_of(ground_called(script).replay()), 0.1)
  }

  expect motion.flights.map(flight => flight.points) == [740]
}

test "a new night leaves nothing of the old one" {
  var motion = Motion()
  motion.advance(facts_of(night_with(["old"])), 1.0)
  motion.advance(facts_of(night_with(["up"])), 1.0)
  expect spelling(motion.sprites.values().map(sprite => sprite.jelly)) == "up"
  expect motion.flights.is_empty()
}

// An empty screen draws 216 parts of 1,944, and one that holds three jellyfish 27 of 1,755.
test "the water is drawn rushing to the gap that a traced word would open" {
  night = night_with(["sea"])
  var motion = Motion()
  motion.settle(facts_of(night))
  expect motion.shares[0].is_near(27.0 / 1755.0, 0.001)
  motion.settle(Facts {
    ..facts_of(night),
    forecast: Forecast(night, cells([(0, 0), (0, 1), (0, 2)])),
  })

  expect motion.shares[0].is_near(216.0 / 1944.0, 0.001)
}

type Turn = lift_best | wait | shut(Lane) | shut_all
type Turns = List<Turn> where it.size <= 12

fn take_turn(edit night: Night, turn: Turn) {
  match turn {
    :lift_best => if judging.best_word(night) is some(chain) { _ = night.play(:lift(chain)) }
    :wait => _ = night.play(:wait)
    :shut(lane) => _ = night.play(:switch_pump(lane))
    :shut_all => for lane in 0..lane_count {
      if not night.bay.is_shut[lane] { _ = night.play(:switch_pump(lane)) }
    }
  }
}

fn expect_all_drawn(night: Night, motion: Motion) {
  expect motion.sprites.size == night.bay.arrived - night.bay.rescued.size
  for cell in search.stuck_cells(night.bay) {
    sprite = motion.sprites.values().first_where(it => it.at.distance_to(center_of(cell)) < 0.01)
    expect sprite?.jelly == night.bay.jelly_at(cell)
  }

  for jelly in night.bay.drifting {
    expect motion.sprites.get(jelly.id) is some(sprite)
      and sprite.jelly == jelly
      and sprite.at.y < -450.0
  }
}

test "whatever is played, each jellyfish is drawn where the rules have it" (
  tide: Tide,
  seed: Seed,
  turns: Turns,
) {
  var night = Night(swarm.deal(tide, seed)), motion = Motion()
  for turn in turns {
    take_turn(edit night, turn)
    motion.settle(facts_of(night))
    expect_all_drawn(night, motion)
  }
}

test "so is a backlog of two whole waves" {
  var night = Night(swarm.deal(:spring, 5)), motion = Motion()
  for turn in [Turn.shut_all, :wait] { take_turn(edit night, turn) }
  motion.settle(facts_of(night))
  expect night.bay.drifting.size == 8
  expect_all_drawn(night, motion)
}
