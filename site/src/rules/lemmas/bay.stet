part of bay

// Two places in the piles never hold the same jellyfish.
proof fn stuck_in_one_place(bay: Bay, lane: Lane, row: Int, other_lane: Lane, other_row: Int) {
  require 0 <= row < bay.piles[lane].size and 0 <= other_row < bay.piles[other_lane].size
  require bay.piles[lane][row].id == bay.piles[other_lane][other_row].id
  claim lane == other_lane and row == other_row

  id = bay.piles[lane][row].id
  prove bay.piles.sum(pile => copies(pile, id)) <= 1
  prove copies(bay.piles[lane], id) >= 1 and copies(bay.piles[other_lane], id) >= 1
}

// So taking a jellyfish from its own pile is the same as filtering it out of them all.
proof fn removing_is_filtering(bay: Bay, lane: Lane, row: Int) {
  require 0 <= row < bay.piles[lane].size
  claim every each in 0..lane_count {
    bay.piles[each].filter(jelly => jelly != bay.piles[lane][row])
      == if each == lane {
        bay.piles[lane][..row] + bay.piles[lane][row + 1..]
      } else {
        bay.piles[each]
      }
  }

  prove every each in 0..lane_count {
    every other in 0..bay.piles[each].size {
      if bay.piles[each][other] == bay.piles[lane][row] { each == lane and other == row }
    }
  } by {
    stuck_in_one_place(bay, lane, row, each, other)
  }
}

// Jellyfish can be taken away one at a time.
proof fn filtering_one_more(pile: [Jelly], gone: [Jelly], next: Jelly) {
  claim without(pile, gone).filter(jelly => jelly != next) == without(pile, gone + [next])
}

// A chain that uses no cell twice uses no jellyfish twice.
proof fn not_yet_lifted(bay: Bay, cells: [Cell], word: [Jelly], done: Int) {
  require grid.has_no_repeats(cells) and cells.all(cell => bay.has_jelly(cell))
  require word == cells.map(cell => bay.piles[cell.lane][cell.row]) and 0 <= done < cells.size
  claim without(bay.piles[cells[done].lane], word[..done]).has(word[done])

  prove every i in 0..done {
    if word[i] == word[done] { cells[i] == cells[done] }
  } by {
    stuck_in_one_place(bay, cells[i].lane, cells[i].row, cells[done].lane, cells[done].row)
  }
}

// A jellyfish that's drifting is in no pile.
pub proof fn drifting_is_not_stuck(bay: Bay) {
  claim every jelly in bay.drifting {
    every lane in 0..lane_count { not bay.piles[lane].has(jelly) }
  }

  prove every jelly in bay.drifting { bay.piles.sum(pile => copies(pile, jelly.id)) == 0 }
}

// Which words can be lifted depends only on the piles.
pub proof fn same_piles_offer_the_same(bay: Bay, other: Bay, word: Str) {
  require bay.piles == other.piles
  claim bay.offers(word) == other.offers(word)
}
