// The picture's memory from frame to frame. The rules move a jellyfish in an instant, and its
// sprite swims after it. Nothing here affects the game.
import ./facts { Facts }
import ./layout { Point, horizon_y, mix, place_in }
import ./rescue { Flight, flight_seconds }
import ../rules/bay { Bay }
import ../rules/grid { lane_count }
import ../rules/jelly { Jelly }
import ../rules/night { Night }
import ../rules/swarm { wave_count }

pub data Sprite { jelly: Jelly, at: Point, size: F64 }

pub type Motion {
  pub readonly sprites: Map<Int, Sprite> = Map(),
  pub readonly flights: List<Flight> = [],
  pub readonly time: F64 = 0.0,
  // This runs from 0 at dusk to 1 at dawn.
  pub readonly hour: F64 = 0.0,
  // Each screen's part of the water, and how far that water has moved.
  pub readonly shares: List<F64> = List.filled(lane_count, 0.0),
  pub readonly flow: F64 = 0.0,
  // How brightly each district is lit.
  pub readonly lights: List<F64> = List.filled(lane_count, 0.0),
  // How far round each pump has turned.
  pub readonly turns: List<F64> = List.filled(lane_count, 0.0),
}

pub fn Motion.new() -> Motion { Motion {} }

// Closes part of the gap to a target, by the same amount each second at any frame rate.
fn ease(value: F64, target: F64, rate: F64, seconds: F64) -> F64 {
  mix(value, target, 1.0 - (-rate * seconds).exp())
}

// For someone who has asked for less motion: everything goes straight to its place, and stays
// still.
pub fn Motion.settle(edit self, facts: Facts) {
  @advance(facts, 60.0)
  @flights = []
  @time = 0.0
  @flow = 0.0
  @turns.fill(0.0)
}

pub fn Motion.advance(edit self, facts: Facts, seconds: F64) {
  @time += seconds
  @hour = ease(@hour, F64(facts.night.waves_landed) / F64(wave_count), 1.5, seconds)
  @move_water(facts.forecast.draws, seconds)
  @light_town(facts.night, seconds)
  @fly_rescued(facts.night, seconds)
  @move_jellyfish(facts, seconds)
}

fn Motion.light_town(edit self, night: Night, seconds: F64) {
  for lane, draw in night.bay.draws() {
    is_lit = draw > 0 and night.ending() != :blackout
    @lights[lane] = ease(@lights[lane], if is_lit { 1.0 } else { 0.0 }, 6.0, seconds)
  }
}

fn Motion.move_water(edit self, draws: [Size], seconds: F64) {
  total = F64(max(draws.sum(), 1))
  for lane, draw in draws {
    @shares[lane] = ease(@shares[lane], F64(draw) / total, 6.0, seconds)
  }

  for lane, share in @shares {
    @turns[lane] = (@turns[lane] + 2.4 * share.sqrt() * seconds).floor_mod(1.0)
  }

  @flow += seconds * @shares.sum()
}

// The latest word takes flight. Any other sprite that has left the water just goes, as after a new
// night or several moves in another tab.
fn Motion.fly_rescued(edit self, night: Night, seconds: F64) {
  for edit flight in @flights { flight.age += seconds }
  @flights.retain(flight => flight.age < flight_seconds)

  bay = night.bay
  if night.hauls.last() is some(haul) {
    jellies = bay.rescued.last_items(haul.word.size)
    if jellies.all(jelly => @sprites.get(jelly.id)?.jelly == jelly) {
      @flights.push(Flight {
        jellies,
        points: haul.points,
        starts: jellies.filter_map(jelly => @sprites.get(jelly.id)?.at),
      })
    }
  }

  in_water = bay.drifting + bay.piles.flatten()
  @sprites.retain((_, sprite) => in_water.has(sprite.jelly))
}

fn Motion.move_jellyfish(edit self, facts: Facts, seconds: F64) {
  night = facts.night
  for i, place in facts.layout.drift_places(night.bay.drifting) {
    @swim(night.bay.drifting[i], place, 0.86, seconds)
  }

  for lane, pile in night.bay.piles {
    for row, jelly in pile {
      @swim(jelly, place_in(lane, row), if facts.traced.has(jelly) { 1.08 } else { 1.0 }, seconds)
    }
  }
}

// A new jellyfish comes in from the horizon. It crosses faster than it descends, so it finds its
// lane before it reaches the pile.
fn Motion.swim(edit self, jelly: Jelly, target: Point, size: F64, seconds: F64) {
  far_off = Sprite { jelly, at: Point { x: target.x, y: horizon_y + 12.0 }, size: 0.0 }
  edit sprite = @sprites.get_or_insert(jelly.id, far_off)
  sprite.at.x = ease(sprite.at.x, target.x, 7.0, seconds)
  sprite.at.y = ease(sprite.at.y, target.y, 4.0, seconds)
  sprite.size = ease(sprite.size, size, 3.5, seconds)
}
