// The bay, its screens and pumps, and every jellyfish that has come into it. Only the functions
// here can move a jellyfish, and each has to keep the claims on Bay.
import ./current { Screen }
import ./grid { Cell, Lane, lane_count, lane_depth }
import ./jelly { Drifter, Jelly, spelling }

pub type Bay {
  pub readonly arrived: Int,
  pub readonly drifting: List<Jelly>,
  // Each lane's pile starts with the jellyfish that lies against the screen.
  pub readonly piles: List<List<Jelly>>,
  pub readonly rescued: List<Jelly>,
  pub readonly is_shut: List<Bool>,
}
  claim @piles.size == lane_count and @is_shut.size == lane_count
  claim every pile in @piles { pile.size <= lane_depth }
  // Every jellyfish that has arrived is counted as drifting, stuck or rescued.
  claim @arrived == @drifting.size + @piles.sum(pile => pile.size) + @rescued.size
  // And it's the same jellyfish: each is in exactly one place, and there are no others.
  claim every id: Int {
    copies(@drifting, id) + @piles.sum(pile => copies(pile, id)) + copies(@rescued, id)
      == if 0 <= id < @arrived { 1 } else { 0 }
  }

spec fn copies(jellies: [Jelly], id: Int) -> Int { jellies.count(jelly => jelly.id == id) }

pub fn Bay.new() -> Bay {
  Bay {
    arrived: 0,
    drifting: [],
    piles: List.filled(lane_count, List<Jelly>()),
    rescued: [],
    is_shut: List.filled(lane_count, false),
  }
}

pub fn Bay.stuck(self) -> Int { @piles.sum(pile => pile.size) }

pub fn Bay.has_jelly(self, cell: Cell) -> Bool { cell.row < @piles[cell.lane].size }

pub fn Bay.jelly_at(self, cell: Cell) -> Jelly? { @piles[cell.lane].get(cell.row) }

pub fn Bay.is_blocked(self, lane: Lane) -> Bool { @piles[lane].size == lane_depth }

pub fn Bay.draw(self, lane: Lane) -> Size {
  // A fully blocked or closed screen draws no water, and any other does.
  claim (result == 0) == (@is_blocked(lane) or @is_shut[lane])

  Screen { stuck: @piles[lane].size, is_shut: @is_shut[lane] }.draw()
}

pub fn Bay.draws(self) -> List<Size> {
  claim result.size == lane_count
  claim every lane in 0..lane_count { result[lane] == @draw(lane) }

  var draws = List<Size>()
  for lane in 0..lane_count { draws.push(@draw(lane)) }
  draws
}

pub fn Bay.switch_pump(edit self, lane: Lane) { @is_shut[lane] = not @is_shut[lane] }

pub fn Bay.restart_pumps(edit self) { @is_shut = List.filled(lane_count, false) }

pub fn Bay.admit(edit self, drifter: Drifter) {
  Drifter { letter, offset, is_golden } = drifter
  @drifting.push(Jelly { id: @arrived, letter, offset, is_golden })
  @arrived += 1
}

// The water carries in each drifting jellyfish in turn, and divides afresh after each one. Any that
// are left when no screen draws go on drifting.
pub fn Bay.surge(edit self) {
  // Nothing is carried to a screen that's fully blocked or closed.
  claim every lane in 0..lane_count {
    if (old self).draw(lane) == 0 { @piles[lane] == old @piles[lane] }
  }

  claim @drifting.is_empty() or every lane in 0..lane_count { @draw(lane) == 0 }
  claim @arrived == old @arrived and @rescued == old @rescued and @is_shut == old @is_shut

  while @drifting.first() is some(next) {
    lane = current.destination(@draws(), next.offset) else return
    @land_next(lane)
  }
}

fn Bay.land_next(edit self, lane: Lane) {
  proved require not @drifting.is_empty() and not @is_blocked(lane)

  @piles[lane].push(@drifting.remove(0))
}
