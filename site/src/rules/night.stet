// One night's shift, and the moves that play it out. Its parts have the scoring, the town's calls,
// and the proof that every call can be answered.
import ./bay { Bay, Flaw, without }
import ./call { Call, Fate, answer_bonus, caller_after, lapse_cost }
import ./grid { Cell, Lane, lane_count, lane_depth }
import ./jelly { Drifter, Jelly, are_dealt_as, spelling }
import ./steering
import ./swarm { Swarm }
import ./wave { landed }

part night/scoring, night/calls, night/answerable

pub const full_patience = 12
pub const hints_a_night = 3

pub type Patience = Int where 0 <= it <= full_patience

// Waiting lets the next wave in, and so does lifting any word but an answer. The other moves take
// no time.
pub type Move = lift(cells: List<Cell>) | wait | switch_pump(lane: Lane) | spend_hint

spec fn Move.lifts_from(self, lane: Int) -> Bool {
  self is :lift(cells) and cells.any(cell => cell.lane == lane)
}

pub type Ending = dawn | blackout

// Each letter after the fourth wins back some of the town's patience.
pub fn goodwill(letters: Size) -> Size { max(letters - 4, 0) }

// Each pump lights one district, which is dark whenever that pump draws no water.
pub fn dark_districts(bay: Bay) -> Int {
  claim result == range_list(0, lane_count).count(lane => bay.is_shut[lane] or bay.is_blocked(lane))

  var dark = 0
  for lane in 0..lane_count {
    if bay.draw(lane) == 0 { dark += 1 }
  }

  dark
}

pub type Night {
  pub readonly bay: Bay,
  pub readonly waves_landed: Size = 0,
  pub readonly patience: Patience = full_patience,
  pub readonly hauls: List<Haul> = [],
  pub readonly hints_left: Size = hints_a_night,
  pub readonly calls: List<Call> = [],
  waves: List<List<Drifter>>,
  has_calls: Bool,
}
  // Only the latest call can be open, and never once its third wave has landed.
  claim every i, call in @calls {
    if call.fate == :open {
      i == @calls.size - 1
        and call.after_wave % 4 == 0
        and call.after_wave <= @waves_landed < call.after_wave + 3
    }
  }

pub fn Night.new(swarm: Swarm, has_calls: Bool = true) -> Night {
  claim result.calls.is_empty() and result.has_calls == has_calls
  claim result.waves == swarm.waves and result.waves_landed == 0 and result.hauls.is_empty()
  claim result.patience == 12 and result.hints_left == 3
  claim result.bay.rescued.is_empty() and every is_shut in result.bay.is_shut { not is_shut }
  claim result.bay.arrived == swarm.opening.size + (swarm.waves.first()?.size else 0)

  var bay = Bay()
  for drifter in swarm.opening { bay.admit(drifter) }
  bay.surge()
  Night.resuming(bay, swarm.waves, has_calls: has_calls)
}

// A night that begins with the bay as it is.
pub fn Night.resuming(
  take bay: Bay,
  take waves: List<List<Drifter>>,
  has_calls: Bool = true,
) -> Night {
  admit_wave(edit bay, waves, 0)
  Night { bay, waves, has_calls }
}

fn admit_wave(edit bay: Bay, waves: [List<Drifter>], number: Int) {
  claim bay.piles == old bay.piles and bay.rescued == old bay.rescued
  claim bay.is_shut == old bay.is_shut
  claim bay.drifting.starts_with(old bay.drifting)
  claim are_dealt_as(
    bay.drifting[old bay.drifting.size..],
    if 0 <= number < waves.size { waves[number] } else { [] },
  )

  wave = waves.get(number) else return
  for drifter in wave { bay.admit(drifter) }
}

pub fn Night.ending(self) -> Ending? {
  claim (result is none) == (@patience > 0 and @waves_landed < @waves.size)
  claim (result == :blackout) == (@patience == 0)

  if @patience == 0 { :blackout } else if @waves_landed >= @waves.size { :dawn } else { none }
}

// A copy to try one move on. It's spared the search for the call that would follow.
pub fn Night.rehearsal(self) -> Night { Night { ..self, has_calls: false } }

// Returns false if the move isn't allowed.
pub fn Night.play(edit self, move: Move) -> Bool {
  claim never panics
  claim terminates
  claim if not result { identical(self, old self) }
  claim result
    == ((old self).ending() is none and match move {
      :lift(cells) => (old self).bay.can_lift(cells)
      :spend_hint => old @hints_left > 0
      :wait | :switch_pump(_) => true
    })

  spec answers = (old self).is_answered_by(move)
  spec lets_wave_in = move is :lift(_) | :wait and not answers
  spec lapse = if (old self).is_last_chance() { 2 } else { 0 }

  // A jellyfish is rescued by a word, and in no other way.
  claim match move {
    :lift(cells) if result => @bay.rescued == old @bay.rescued + (old self).bay.jellies_at(cells)
    else => @bay.rescued == old @bay.rescued
  }

  // A word leaves the rest of each pile in order, and the wave then lands with the pumps as the
  // player set them. After an answer, none does.
  claim if result {
    @bay.piles == match move {
      :lift(cells) => {
        spec word = (old @bay).jellies_at(cells)
        spec settled = (old @bay.piles).map(pile => without(pile, word))
        if answers { settled } else { landed(settled, old @bay.is_shut, old @bay.drifting) }
      }
      :wait => landed(old @bay.piles, old @bay.is_shut, old @bay.drifting)
      :switch_pump(_) | :spend_hint => old @bay.piles
    }
  }

  // Whatever the move, no jellyfish lands on a closed screen, or on a blocked one that it doesn't
  // clear.
  claim every lane in 0..lane_count {
    if old @bay.is_shut[lane] or ((old @bay).is_blocked(lane) and not move.lifts_from(lane)) {
      every jelly in @bay.piles[lane] { (old @bay.piles[lane]).has(jelly) }
    }
  }

  // No drifting jellyfish is lost or changed on its way in.
  claim every jelly in old @bay.drifting { @bay.is_in_water(jelly) }

  // A pump's switch works that pump, and nothing else.
  claim if result and move is :switch_pump(lane) {
    @bay.is_shut == (old @bay.is_shut).with_item_at(lane, not old @bay.is_shut[lane])
      and @bay.drifting == old @bay.drifting
      and identical(self, Night { ..old self, bay: @bay })
  }

  claim if result and move is :spend_hint {
    identical(self, Night { ..old self, hints_left: old @hints_left - 1 })
  }

  // Each dark district costs one patience when a wave lands. A screen that the word clears isn't
  // dark any longer, but a shut pump is always paid for. A lapse goes into the same sum, and an
  // answer pays for nothing.
  spec owed = dark_districts(old @bay)
  claim if result {
    match move {
      :wait => @patience == max(old @patience - owed - lapse, 0)
      :lift(cells) if answers => @patience == min(old @patience + max(cells.size - 4, 0), 12)
      :lift(cells) => {
        spec still_dark = range_list(0, lane_count).count(lane => {
          old @bay.is_shut[lane]
            or ((old @bay).is_blocked(lane) and not cells.any(cell => cell.lane == lane))
        })

        @patience
          == (old @patience + max(cells.size - 4, 0) - still_dark - lapse).clamp(0, full_patience)
      }
      :switch_pump(_) | :spend_hint => @patience == old @patience
    }
  }

  // Only a word scores, and it's scored for the jellyfish that were lifted.
  claim match move {
    :lift(cells) if result =>
      @hauls == old @hauls + [(old self).haul_for((old @bay).jellies_at(cells))]
    else => @hauls == old @hauls
  }

  // Each wave that lands is followed by the next of the deal, and no other jellyfish ever arrives.
  claim @waves == old @waves and @has_calls == old @has_calls
  claim if result and lets_wave_in {
    @has_admitted_next_wave(old @bay.arrived, old @bay.drifting) and @hints_left == old @hints_left
  }

  // A pump is only ever shut briefly.
  claim if result and lets_wave_in {
    @waves_landed == old @waves_landed + 1
      and every lane in 0..lane_count { not @bay.is_shut[lane] }
  }

  // An answer lets no wave in, and closes its call.
  claim if result and answers {
    @waves_landed == old @waves_landed
      and @bay.drifting == old @bay.drifting
      and @bay.arrived == old @bay.arrived
      and @bay.is_shut == old @bay.is_shut
      and @hints_left == old @hints_left
      and @calls == with_fate(old @calls, :answered(@waves_landed))
  }

  // A wave closes a call only by its lapsing, and is followed by just the call that's due.
  claim if result and lets_wave_in {
    @has_made_due_call(if lapse > 0 { with_fate(old @calls, :lapsed) } else { old @calls })
  }

  // A call that's over stays as it ended, so it can neither pay nor cost again.
  claim every i, call in old @calls {
    if call.fate != :open { @calls.get(i) == call }
  }

  if @ending() is not none { return false }
  match move {
    :lift(cells) => {
      if @bay.flaw(cells) is not none { return false }
      proof grid.a_chain_fits_the_grid(cells)
      haul = @haul_for(@bay.jellies_at(cells))
      is_answer = @is_answer(haul.word)
      @hauls.push(haul)
      @bay.lift(cells) catch _ { panic("a word with no flaw was refused") }

      // The word has cleared each blocked screen that it was lifted from.
      prove every lane in 0..lane_count {
        @bay.is_blocked(lane)
          == ((old @bay).is_blocked(lane) and not cells.any(cell => cell.lane == lane))
      }

      prove dark_districts(@bay) == range_list(0, lane_count).count(lane => {
        old @bay.is_shut[lane]
          or ((old @bay).is_blocked(lane) and not cells.any(cell => cell.lane == lane))
      })

      if is_answer { @answer_call(goodwill(cells.size)) } else { @land_wave(goodwill(cells.size)) }
    }
    :wait => @land_wave(0)
    :switch_pump(lane) => @bay.switch_pump(lane)
    :spend_hint if @hints_left > 0 => @hints_left -= 1
    :spend_hint => return false
  }

  true
}

// Whether the next wave has arrived, unless the night is over, behind any that are still drifting.
spec fn Night.has_admitted_next_wave(self, had_arrived: Int, were_drifting: [Jelly]) -> Bool {
  opaque

  left_behind = @bay.drifting.size - (@bay.arrived - had_arrived)
  next_wave = if @ending() is none { @waves[@waves_landed] } else { [] }
  0 <= left_behind <= @bay.drifting.size
    and were_drifting.ends_with(@bay.drifting[..left_behind])
    and are_dealt_as(@bay.drifting[left_behind..], next_wave)
}

fn Night.land_wave(edit self, earned: Size) {
  claim @has_admitted_next_wave(old @bay.arrived, old @bay.drifting)
  claim @waves_landed == old @waves_landed + 1 and @waves == old @waves
  claim @hauls == old @hauls and @hints_left == old @hints_left and @bay.rescued == old @bay.rescued
  claim every lane in 0..lane_count { not @bay.is_shut[lane] }
  claim @bay.piles == landed(old @bay.piles, old @bay.is_shut, old @bay.drifting)
  claim every lane in 0..lane_count {
    if (old @bay).draw(lane) == 0 { @bay.piles[lane] == old @bay.piles[lane] }
  }

  claim every jelly in old @bay.drifting { @bay.is_in_water(jelly) }

  spec lapse = if (old self).is_last_chance() { 2 } else { 0 }
  claim @patience
    == (old @patience + earned - dark_districts(old @bay) - lapse).clamp(0, full_patience)
  claim @has_calls == old @has_calls
  claim @has_made_due_call(if lapse > 0 { with_fate(old @calls, :lapsed) } else { old @calls })

  var cost = dark_districts(@bay)
  if @lapse_due_call() { cost += lapse_cost }
  @patience = (@patience + earned - cost).clamp(0, full_patience)
  @bay.surge()
  @bay.restart_pumps()
  @waves_landed += 1
  if @ending() is none { admit_wave(edit @bay, @waves, @waves_landed) }
  @make_due_call()
}

// Only the claims call this, since they can't make a move for themselves.
pub fn played(night: Night, move: Move) -> Night {
  var after = copy night
  _ = after.play(move)
  after
}
