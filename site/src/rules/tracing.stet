// How a chain grows and shrinks under a finger or the keys. Whatever they do, it stays a chain.
import ./bay { Bay }
import ./grid { Cell, has_no_repeats, is_unbroken }
import ./jelly { Letter, spelling }
import ./judging { is_best_chain }
import ./night { Night }
import ./search { Chain }

// A typed letter that was refused, and how many of the chain's letters come before it.
data Slip { place: Size, is_pointed_out: Bool = false }

// The slips are in the order in which they were typed.
pub type Trace {
  pub readonly cells: List<Cell>,
  pub readonly is_hint: Bool = false,
  slips: List<Slip> = [],
}
  claim is_unbroken(@cells) and has_no_repeats(@cells)
  claim every slip in @slips { slip.place <= @cells.size }
  // A chain is a hint only until the player changes it.
  claim every method {
    if @is_hint { old @is_hint and @cells == old @cells }
  }

pub fn Trace.new() -> Trace { Trace { cells: [] } }

pub fn Trace.of(cells: [Cell], is_hint: Bool = false) -> Trace? {
  if grid.is_chain(cells) { Trace { cells, is_hint } } else { none }
}

// Pressing a jellyfish goes back to it if it's in the chain, adds it if it's within reach, and
// otherwise begins a new chain there. On a hint, it always begins a new one.
pub fn Trace.press(edit self, cell: Cell) {
  claim @cells.last() == cell and @slips.is_empty()
  claim if old @is_hint { @cells == [cell] }

  @slips = []
  if @is_hint { @cells = [] }
  @is_hint = false
  if @cells.find(cell) is some(place) {
    @cells.truncate(place + 1)
  } else if @reaches(cell) {
    @cells.push(cell)
  } else {
    @cells = [cell]
  }
}

// Sliding is more cautious, since a finger brushes past things. It only goes back by one step, and
// never begins a new chain.
pub fn Trace.slide_to(edit self, cell: Cell) {
  if @cells.get(@cells.size - 2) == cell {
    @drop_last()
  } else if @reaches(cell) and not @cells.has(cell) {
    @cells.push(cell)
    @is_hint = false
  }
}

// A slip that came after the last link then comes after the one before it.
pub fn Trace.drop_last(edit self) {
  claim @cells == (old @cells)[..max(old @cells.size - 1, 0)]
  claim @slips == (old @slips).map(slip => Slip { ..slip, place: min(slip.place, @cells.size) })

  _ = @cells.pop()
  @is_hint = false
  for edit slip in @slips { slip.place = min(slip.place, @cells.size) }
}

fn Trace.reaches(self, cell: Cell) -> Bool { @cells.last() is some(last) and last.touches(cell) }

// The chain grows from where it is if it can, and otherwise moves to wherever the letters fit. If
// they're a word that has a better chain, it moves to the best.
pub fn Trace.type_letter(edit self, night: Night, letter: Letter) {
  spec bay = night.bay
  require @cells.all(cell => night.bay.has_jelly(cell))
  claim if @cells != old @cells and bay.can_lift(@cells) { is_best_chain(night, @cells) }

  // The letter is added if any chain spells the longer word. Otherwise it's a slip.
  spec longer = bay.letters_in(old @cells) + [letter]
  claim if any chain: Chain { bay.has_chain(chain) and bay.letters_in(chain) == longer } {
    bay.letters_in(@cells) == longer and @slips == old @slips
  } else {
    @cells == old @cells and @slips == old @slips + [Slip { place: @cells.size }]
  }

  var wanted = spelling(night.bay.jellies_at(@cells))
  wanted.push(letter)
  chains = search.chains_spelling(night.bay, wanted)
  if chains.get(chains.find_where(chain => chain.starts_with(@cells)) else 0) is some(chain) {
    @cells = best_if_word(night, chain)
    @is_hint = false
  } else {
    @slips.push(Slip { place: @cells.size })
  }
}

fn best_if_word(night: Night, take chain: Chain) -> Chain {
  if night.bay.flaw(chain) is none { judging.best_chain_like(night, chain) } else { chain }
}

pub fn Trace.move_to_other_chain(edit self, bay: Bay) {
  require @cells.all(cell => bay.has_jelly(cell))
  claim bay.letters_in(@cells) == bay.letters_in(old @cells) and @slips == old @slips

  chains = search.chains_spelling(bay, spelling(bay.jellies_at(@cells)))
  if chains.size > 1 and chains.find(@cells) is some(place) {
    @cells = chains[(place + 1) % chains.size]
    @is_hint = false
  }
}

// Takes back the last letter, whether it was accepted or refused.
pub fn Trace.take_back(edit self, night: Night) {
  spec bay = night.bay
  spec shorter = (old @cells)[..max(old @cells.size - 1, 0)]

  // Taking back a refused letter moves no chain. Otherwise the last letter goes, and the rest move
  // only if they're a word that has a better chain.
  claim if (old @slips).last()?.place == old @cells.size {
    @cells == old @cells and @slips == (old @slips)[..old @slips.size - 1]
  } else if bay.can_lift(shorter) and not is_best_chain(night, shorter) {
    bay.letters_in(@cells) == bay.letters_in(shorter) and is_best_chain(night, @cells)
  } else {
    @cells == shorter
  }

  if @slips.last()?.place == @cells.size {
    _ = @slips.pop()
  } else {
    @drop_last()
    @cells = best_if_word(night, @cells)
  }
}

pub fn Trace.has_unseen_slip(self) -> Bool { @slips.any(slip => not slip.is_pointed_out) }

pub fn Trace.point_out_slips(edit self) {
  claim not @has_unseen_slip() and @cells == old @cells and @slips.size == old @slips.size

  for edit slip in @slips { slip.is_pointed_out = true }
}

// Typing any letter and taking it back leaves the same letters traced, and the same slips. Nothing
// calls this, and it's only here to be proved.
pub fn Trace.type_and_take_back(edit self, night: Night, letter: Letter) {
  spec bay = night.bay
  require @cells.all(cell => night.bay.has_jelly(cell))
  claim bay.letters_in(@cells) == bay.letters_in(old @cells) and @slips == old @slips

  @type_letter(night, letter)
  @take_back(night)
}
