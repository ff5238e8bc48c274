// The bay, its screens and pumps, and every jellyfish that has come into it. Only the functions
// here can move a jellyfish, and each has to keep the claims on Bay.
import ./current { Screen }
import ./grid { Cell, Lane, lane_count, lane_depth }
import ./jelly { Drifter, Jelly, spelling }
import ./wave
import ../words/words

part lemmas/bay

pub type Bay {
  pub readonly arrived: Int,
  pub readonly drifting: List<Jelly>,
  // Each lane's pile starts with the jellyfish that lies against the screen.
  pub readonly piles: List<List<Jelly>>,
  pub readonly rescued: List<Jelly>,
  pub readonly is_shut: List<Bool>,
}
  claim @piles.size == lane_count and @is_shut.size == lane_count
  claim every pile in @piles { pile.size <= lane_depth }
  // Every jellyfish that has arrived is counted as drifting, stuck or rescued.
  claim @arrived == @drifting.size + @piles.sum(pile => pile.size) + @rescued.size
  // And it's the same jellyfish: each is in exactly one place, and there are no others.
  claim every id: Int {
    copies(@drifting, id) + @piles.sum(pile => copies(pile, id)) + copies(@rescued, id)
      == if 0 <= id < @arrived { 1 } else { 0 }
  }
  // No method, even one that's added later, puts a jellyfish on a closed screen, or rescues one
  // without a word.
  claim every method {
    every lane in 0..lane_count {
      if old @is_shut[lane] { @piles[lane].size <= old @piles[lane].size }
    }
  }
  claim every method except [lift, rescue] { @rescued == old @rescued }

spec fn copies(jellies: [Jelly], id: Int) -> Int { jellies.count(jelly => jelly.id == id) }

pub fn Bay.new() -> Bay {
  Bay {
    arrived: 0,
    drifting: [],
    piles: List.filled(lane_count, List<Jelly>()),
    rescued: [],
    is_shut: List.filled(lane_count, false),
  }
}

pub fn Bay.stuck(self) -> Int {
  // The ledger's three counts add up to the arrivals.
  claim @drifting.size + result + @rescued.size == @arrived

  @piles.sum(pile => pile.size)
}

pub fn Bay.has_jelly(self, cell: Cell) -> Bool {
  claim result == (@piles[cell.lane].get(cell.row) is not none)

  cell.row < @piles[cell.lane].size
}

pub fn Bay.jelly_at(self, cell: Cell) -> Jelly? { @piles[cell.lane].get(cell.row) }

pub fn Bay.is_blocked(self, lane: Lane) -> Bool { @piles[lane].size == lane_depth }

pub fn Bay.draw(self, lane: Lane) -> Size {
  // A fully blocked or closed screen draws no water, and any other does.
  claim (result == 0) == (@is_blocked(lane) or @is_shut[lane])
  claim result == wave.pull(@piles[lane].size, @is_shut[lane])

  Screen { stuck: @piles[lane].size, is_shut: @is_shut[lane] }.draw()
}

pub fn Bay.draws(self) -> List<Size> {
  claim result.size == lane_count
  claim every lane in 0..lane_count { result[lane] == @draw(lane) }
  claim result == wave.pulls(@piles, @is_shut)

  var draws = List<Size>()
  for lane in 0..lane_count { draws.push(@draw(lane)) }
  draws
}

pub fn Bay.switch_pump(edit self, lane: Lane) { @is_shut[lane] = not @is_shut[lane] }

pub fn Bay.restart_pumps(edit self) { @is_shut = List.filled(lane_count, false) }

pub fn Bay.admit(edit self, drifter: Drifter) {
  Drifter { letter, offset, is_golden } = drifter
  @drifting.push(Jelly { id: @arrived, letter, offset, is_golden })
  @arrived += 1
}

pub spec fn Bay.is_in_water(self, jelly: Jelly) -> Bool {
  @drifting.has(jelly) or any lane in 0..lane_count { @piles[lane].has(jelly) }
}

// The water carries in each drifting jellyfish in turn, and divides afresh after each one. Any that
// are left when no screen draws go on drifting.
pub fn Bay.surge(edit self) {
  // Each jellyfish lands just where wave.stet says, and those that don't are the last in line.
  claim @piles == wave.landed(old @piles, old @is_shut, old @drifting)
  claim (old @drifting).ends_with(@drifting)
  claim every jelly in old @drifting { @is_in_water(jelly) }

  // Nothing is carried to a screen that's fully blocked or closed.
  claim every lane in 0..lane_count {
    if (old self).draw(lane) == 0 { @piles[lane] == old @piles[lane] }
  }

  // A wave only adds to the tops of the piles.
  claim every lane in 0..lane_count { @piles[lane].starts_with(old @piles[lane]) }
  claim @drifting.is_empty() or every lane in 0..lane_count { @draw(lane) == 0 }
  claim @arrived == old @arrived and @rescued == old @rescued and @is_shut == old @is_shut

  while @drifting.first() is some(next) {
    invariant @drifting.size <= old @drifting.size
      and @drifting == (old @drifting)[old @drifting.size - @drifting.size..]
    invariant @piles
      == wave.landed(old @piles, @is_shut, (old @drifting)[..old @drifting.size - @drifting.size])

    invariant every jelly in old @drifting { @is_in_water(jelly) }

    spec done = old @drifting.size - @drifting.size
    draws = @draws()
    lane = current.destination(draws, next.offset) else {
      proof wave.still_water_lands_nothing(old @piles, @is_shut, old @drifting, done)
      return
    }

    proof wave.one_more_lands(old @piles, @is_shut, old @drifting, done, lane)
    @land_next(lane)
  }
}

fn Bay.land_next(edit self, lane: Lane) {
  proved require not @drifting.is_empty() and not @is_blocked(lane) and not @is_shut[lane]
  claim every jelly: Jelly {
    if (old self).is_in_water(jelly) { @is_in_water(jelly) }
  }

  @piles[lane].push(@drifting.remove(0))
}

// Why some cells can't be lifted.
pub type Flaw = broken_chain | too_short | not_a_word

pub fn Bay.jellies_at(self, cells: [Cell]) -> List<Jelly> {
  require cells.all(cell => @has_jelly(cell))
  claim never panics
  claim result.size == cells.size
  claim every i, cell in cells { result[i] == @piles[cell.lane][cell.row] }

  cells.map(cell => @piles[cell.lane][cell.row])
}

fn Bay.spells_word(self, cells: [Cell]) -> Bool {
  proved require cells.all(cell => @has_jelly(cell))
  claim result == words.is_listed(@letters_in(cells))

  words.is_word(spelling(cells.filter_map(cell => @jelly_at(cell))))
}

pub fn Bay.flaw(self, cells: [Cell]) -> Flaw? {
  claim (result is none) == @can_lift(cells)

  if not grid.is_chain(cells) or not cells.all(cell => @has_jelly(cell)) { return :broken_chain }
  if cells.size < words.shortest { return :too_short }
  if not @spells_word(cells) { return :not_a_word }
  none
}

// Only jellyfish that touch in an unbroken chain can form a word, and each is used once. This reads
// their letters and the word list for itself, so that it shares no lookup with the code.
pub spec fn Bay.can_lift(self, cells: [Cell]) -> Bool {
  cells.size >= 3 and @has_chain(cells) and words.is_listed(@letters_in(cells))
}

// Whether the word can be lifted, by any chain.
pub spec fn Bay.offers(self, word: Str) -> Bool {
  any cells: List<Cell> { @can_lift(cells) and @letters_in(cells) == word.bytes }
}

pub spec fn Bay.has_chain(self, cells: [Cell]) -> Bool {
  grid.is_unbroken(cells) and grid.has_no_repeats(cells) and cells.all(cell => @has_jelly(cell))
}

// An empty cell reads as a space.
pub spec fn Bay.letters_in(self, cells: [Cell]) -> [u8] {
  cells.map(cell => if @piles[cell.lane].get(cell.row) is some(jelly) {
    u8(jelly.letter)
  } else {
    u8(' ')
  })
}

// What's left of a pile, in order, once some jellyfish are gone.
pub spec fn without(pile: [Jelly], gone: [Jelly]) -> [Jelly] {
  pile.filter(jelly => not gone.has(jelly))
}

// Lifts a word away. The water presses what's left of each pile back against its screen.
pub fn Bay.lift(edit self, cells: [Cell]) fails Flaw {
  claim never panics
  claim succeeds == (old self).can_lift(cells)
  claim if fails { identical(self, old self) }
  claim if succeeds { @rescued == old @rescued + (old self).jellies_at(cells) }
  claim @arrived == old @arrived and @drifting == old @drifting and @is_shut == old @is_shut

  // The jellyfish that are left stay in their own piles, and in the same order.
  claim if succeeds {
    every lane in 0..lane_count {
      @piles[lane] == without(old @piles[lane], (old self).jellies_at(cells))
    }
  }

  // Each pile loses just the cells that were traced in it.
  claim if succeeds {
    every lane in 0..lane_count {
      @piles[lane].size == old @piles[lane].size - cells.count(cell => cell.lane == lane)
    }
  }

  // Every gap that's opened at a running pump draws harder, and no other screen's draw changes.
  claim if succeeds {
    every lane in 0..lane_count {
      if cells.any(cell => cell.lane == lane) and not @is_shut[lane] {
        @draw(lane) > (old self).draw(lane)
      } else {
        @draw(lane) == (old self).draw(lane)
      }
    }
  }

  if @flaw(cells) is some(flaw) { fail flaw }
  word = @jellies_at(cells)
  for i, cell in cells {
    invariant every lane in 0..lane_count { @piles[lane] == without(old @piles[lane], word[..i]) }

    proof not_yet_lifted(old self, cells, word, i)
    prove word[..i + 1] == word[..i] + [word[i]]
    prove every lane in 0..lane_count {
      @piles[lane].filter(jelly => jelly != word[i]) == without(old @piles[lane], word[..i + 1])
    } by {
      filtering_one_more(old @piles[lane], word[..i], word[i])
    }

    @rescue(cell.lane, word[i])
  }

  prove word[..cells.size] == word
  prove every lane in 0..lane_count {
    @piles[lane].size == old @piles[lane].size - cells.count(cell => cell.lane == lane)
  }

  prove every lane in 0..lane_count {
    cells.any(cell => cell.lane == lane) == (@piles[lane].size < old @piles[lane].size)
  }
}

// The jellyfish is looked for afresh, since its pile may have settled.
fn Bay.rescue(edit self, lane: Lane, jelly: Jelly) {
  claim never panics
  proved require @piles[lane].has(jelly)
  claim every each in 0..lane_count {
    @piles[each] == (old @piles[each]).filter(other => other != jelly)
  }

  claim every each in 0..lane_count {
    @piles[each].size == old @piles[each].size - Int(each == lane)
  }

  claim @rescued == old @rescued + [jelly]
  claim @arrived == old @arrived and @drifting == old @drifting and @is_shut == old @is_shut

  row = @piles[lane].find(jelly) else panic("a traced jellyfish has left its pile")
  proof removing_is_filtering(self, lane, row)
  @rescued.push(@piles[lane].remove(row))
}
