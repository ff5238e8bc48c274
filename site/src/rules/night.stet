// One night's shift: the waves that are still to come, the words lifted, and the town's patience
// and calls.
import ./bay { Bay, Flaw, without }
import ./call { Call, Fate, answer_bonus, caller_after, lapse_cost }
import ./grid { Cell, Lane, lane_count, lane_depth }
import ./jelly { Drifter, Jelly, are_dealt_as, spelling }
import ./steering
import ./swarm { Swarm }
import ./wave { landed }

pub const full_patience = 12
pub const points_for_patience = 25
pub const hints_a_night = 3

pub type Patience = Int where 0 <= it <= full_patience

// Waiting lets the next wave in, and so does lifting any word but an answer. The other moves take
// no time.
pub type Move = lift(cells: List<Cell>) | wait | switch_pump(lane: Lane) | spend_hint

spec fn Move.lifts_from(self, lane: Int) -> Bool {
  self is :lift(cells) and cells.any(cell => cell.lane == lane)
}

pub type Ending = dawn | blackout

pub data Haul { word: Text, points: Int, is_golden: Bool }

// Longer words are worth much more, and a golden jellyfish doubles a word.
pub fn haul_of(jellies: [Jelly]) -> Haul {
  require jellies.size <= lane_count * lane_depth
  claim never panics
  claim result.word.bytes == jellies.map(jelly => u8(jelly.letter))
  claim result.is_golden == any jelly in jellies { jelly.is_golden }
  claim result.points == jellies.size * (jellies.size - 2) * if result.is_golden { 20 } else { 10 }

  is_golden = jellies.any(jelly => jelly.is_golden)
  points = 10 * jellies.size * (jellies.size - 2)
  Haul { word: spelling(jellies), points: if is_golden { 2 * points } else { points }, is_golden }
}

// Each letter after the fourth wins back some of the town's patience.
pub fn goodwill(letters: Size) -> Size { max(letters - 4, 0) }

// Each pump lights one district, which is dark whenever that pump draws no water.
pub fn dark_districts(bay: Bay) -> Int {
  claim result == range_list(0, lane_count).count(lane => bay.is_shut[lane] or bay.is_blocked(lane))

  var dark = 0
  for lane in 0..lane_count {
    if bay.draw(lane) == 0 { dark += 1 }
  }

  dark
}

pub type Night {
  pub readonly bay: Bay,
  pub readonly waves_landed: Size = 0,
  pub readonly patience: Patience = full_patience,
  pub readonly hauls: List<Haul> = [],
  pub readonly hints_left: Size = hints_a_night,
  pub readonly calls: List<Call> = [],
  waves: List<List<Drifter>>,
  has_calls: Bool,
}
  // Only the latest call can be open, and never once its third wave has landed.
  claim every i, call in @calls {
    if call.fate == :open {
      i == @calls.size - 1
        and call.after_wave % 4 == 0
        and call.after_wave <= @waves_landed < call.after_wave + 3
    }
  }

pub fn Night.new(swarm: Swarm, has_calls: Bool = true) -> Night {
  claim result.calls.is_empty() and result.has_calls == has_calls
  claim result.waves == swarm.waves and result.waves_landed == 0 and result.hauls.is_empty()
  claim result.patience == 12 and result.hints_left == 3
  claim result.bay.rescued.is_empty() and every is_shut in result.bay.is_shut { not is_shut }
  claim result.bay.arrived == swarm.opening.size + (swarm.waves.first()?.size else 0)

  var bay = Bay()
  for drifter in swarm.opening { bay.admit(drifter) }
  bay.surge()
  Night.resuming(bay, swarm.waves, has_calls: has_calls)
}

// A night that begins with the bay as it is.
pub fn Night.resuming(
  take bay: Bay,
  take waves: List<List<Drifter>>,
  has_calls: Bool = true,
) -> Night {
  admit_wave(edit bay, waves, 0)
  Night { bay, waves, has_calls }
}

fn admit_wave(edit bay: Bay, waves: [List<Drifter>], number: Int) {
  claim bay.piles == old bay.piles and bay.rescued == old bay.rescued
  claim bay.is_shut == old bay.is_shut
  claim bay.drifting.starts_with(old bay.drifting)
  claim are_dealt_as(
    bay.drifting[old bay.drifting.size..],
    if 0 <= number < waves.size { waves[number] } else { [] },
  )

  wave = waves.get(number) else return
  for drifter in wave { bay.admit(drifter) }
}

pub fn Night.ending(self) -> Ending? {
  claim (result is none) == (@patience > 0 and @waves_landed < @waves.size)
  claim (result == :blackout) == (@patience == 0)

  if @patience == 0 { :blackout } else if @waves_landed >= @waves.size { :dawn } else { none }
}

pub fn Night.dawn_bonus(self) -> Int {
  if @ending() == :dawn { @patience * points_for_patience } else { 0 }
}

pub fn Night.score(self) -> Int {
  claim result
    == @hauls.sum(haul => haul.points)
      + if @waves_landed >= @waves.size { 25 * @patience } else { 0 }

  @hauls.sum(haul => haul.points) + @dawn_bonus()
}

pub fn Night.open_call(self) -> read Call? {
  latest = try @calls.last()
  if latest.fate == :open { latest } else { none }
}

// The call that can still be answered, or else one that has ended since the last wave came in.
pub fn Night.call_on_show(self) -> read Call? {
  latest = try @calls.last()
  is_news = match latest.fate {
    :open => @ending() is none
    :answered(after_wave) => after_wave == @waves_landed
    :lapsed => latest.waves_left(@waves_landed) == 0
  }

  if is_news { latest } else { none }
}

pub fn Night.is_answer(self, word: Str) -> Bool { @open_call() is some(call) and call.word == word }

// A copy to try one move on. It's spared the search for the call that would follow.
pub fn Night.rehearsal(self) -> Night { Night { ..self, has_calls: false } }

// What these jellyfish would bring in now.
pub fn Night.haul_for(self, jellies: [Jelly]) -> Haul {
  require jellies.size <= lane_count * lane_depth
  claim never panics
  claim result.word == haul_of(jellies).word and result.is_golden == haul_of(jellies).is_golden
  claim result.points
    == haul_of(jellies).points
      + if @calls_for(jellies.map(jelly => u8(jelly.letter))) { 500 } else { 0 }

  var haul = haul_of(jellies)
  if @is_answer(haul.word) { haul.points += answer_bonus }
  haul
}

spec fn Night.calls_for(self, letters: [u8]) -> Bool {
  @calls.last() is some(call) and call.fate == :open and call.word.bytes == letters
}

pub spec fn Night.is_answered_by(self, move: Move) -> Bool {
  move is :lift(cells) and @calls_for(@bay.letters_in(cells))
}

// Whether the next wave is the third since a call that's still open.
spec fn Night.is_last_chance(self) -> Bool {
  @calls.last() is some(call) and call.fate == :open and @waves_landed + 1 == call.after_wave + 3
}

// Returns false if the move isn't allowed.
pub fn Night.play(edit self, move: Move) -> Bool {
  claim never panics
  claim terminates
  claim if not result { identical(self, old self) }
  claim result
    == ((old self).ending() is none and match move {
      :lift(cells) => (old self).bay.can_lift(cells)
      :spend_hint => old @hints_left > 0
      :wait | :switch_pump(_) => true
    })

  spec answers = (old self).is_answered_by(move)
  spec lets_wave_in = move is :lift(_) | :wait and not answers
  spec lapse = if (old self).is_last_chance() { 2 } else { 0 }

  // A jellyfish is rescued by a word, and in no other way.
  claim match move {
    :lift(cells) if result => @bay.rescued == old @bay.rescued + (old self).bay.jellies_at(cells)
    else => @bay.rescued == old @bay.rescued
  }

  // A word leaves the rest of each pile in order, and the wave then lands with the pumps as the
  // player set them. After an answer, none does.
  claim if result {
    @bay.piles == match move {
      :lift(cells) => {
        spec word = (old @bay).jellies_at(cells)
        spec settled = (old @bay.piles).map(pile => without(pile, word))
        if answers { settled } else { landed(settled, old @bay.is_shut, old @bay.drifting) }
      }
      :wait => landed(old @bay.piles, old @bay.is_shut, old @bay.drifting)
      :switch_pump(_) | :spend_hint => old @bay.piles
    }
  }

  // Whatever the move, no jellyfish lands on a closed screen, or on a blocked one that it doesn't
  // clear.
  claim every lane in 0..lane_count {
    if old @bay.is_shut[lane] or ((old @bay).is_blocked(lane) and not move.lifts_from(lane)) {
      every jelly in @bay.piles[lane] { (old @bay.piles[lane]).has(jelly) }
    }
  }

  // No drifting jellyfish is lost or changed on its way in.
  claim every jelly in old @bay.drifting { @bay.is_in_water(jelly) }

  // A pump's switch works that pump, and nothing else.
  claim if result and move is :switch_pump(lane) {
    @bay.is_shut == (old @bay.is_shut).with_item_at(lane, not old @bay.is_shut[lane])
      and @bay.drifting == old @bay.drifting
      and identical(self, Night { ..old self, bay: @bay })
  }

  claim if result and move is :spend_hint {
    identical(self, Night { ..old self, hints_left: old @hints_left - 1 })
  }

  // Each dark district costs one patience when a wave lands. A screen that the word clears isn't
  // dark any longer, but a shut pump is always paid for. A lapse goes into the same sum, and an
  // answer pays for nothing.
  spec owed = dark_districts(old @bay)
  claim if result {
    match move {
      :wait => @patience == max(old @patience - owed - lapse, 0)
      :lift(cells) if answers => @patience == min(old @patience + max(cells.size - 4, 0), 12)
      :lift(cells) => {
        spec still_dark = range_list(0, lane_count).count(lane => {
          old @bay.is_shut[lane]
            or ((old @bay).is_blocked(lane) and not cells.any(cell => cell.lane == lane))
        })

        @patience
          == (old @patience + max(cells.size - 4, 0) - still_dark - lapse).clamp(0, full_patience)
      }
      :switch_pump(_) | :spend_hint => @patience == old @patience
    }
  }

  // Only a word scores, and it's scored for the jellyfish that were lifted.
  claim match move {
    :lift(cells) if result =>
      @hauls == old @hauls + [(old self).haul_for((old @bay).jellies_at(cells))]
    else => @hauls == old @hauls
  }

  // Each wave that lands is followed by the next of the deal, and no other jellyfish ever arrives.
  claim @waves == old @waves and @has_calls == old @has_calls
  claim if result and lets_wave_in {
    @has_admitted_next_wave(old @bay.arrived, old @bay.drifting) and @hints_left == old @hints_left
  }

  // A pump is only ever shut briefly.
  claim if result and lets_wave_in {
    @waves_landed == old @waves_landed + 1
      and every lane in 0..lane_count { not @bay.is_shut[lane] }
  }

  // An answer lets no wave in, and closes its call.
  claim if result and answers {
    @waves_landed == old @waves_landed
      and @bay.drifting == old @bay.drifting
      and @bay.arrived == old @bay.arrived
      and @bay.is_shut == old @bay.is_shut
      and @hints_left == old @hints_left
      and @calls == with_fate(old @calls, :answered(@waves_landed))
  }

  // A wave closes a call only by its lapsing, and is followed by just the call that's due.
  claim if result and lets_wave_in {
    @has_made_due_call(if lapse > 0 { with_fate(old @calls, :lapsed) } else { old @calls })
  }

  // A call that's over stays as it ended, so it can neither pay nor cost again.
  claim every i, call in old @calls {
    if call.fate != :open { @calls.get(i) == call }
  }

  if @ending() is not none { return false }
  match move {
    :lift(cells) => {
      if @bay.flaw(cells) is not none { return false }
      proof grid.a_chain_fits_the_grid(cells)
      haul = @haul_for(@bay.jellies_at(cells))
      is_answer = @is_answer(haul.word)
      @hauls.push(haul)
      @bay.lift(cells) catch _ { panic("a word with no flaw was refused") }

      // The word has cleared each blocked screen that it was lifted from.
      prove every lane in 0..lane_count {
        @bay.is_blocked(lane)
          == ((old @bay).is_blocked(lane) and not cells.any(cell => cell.lane == lane))
      }

      prove dark_districts(@bay) == range_list(0, lane_count).count(lane => {
        old @bay.is_shut[lane]
          or ((old @bay).is_blocked(lane) and not cells.any(cell => cell.lane == lane))
      })

      if is_answer { @answer_call(goodwill(cells.size)) } else { @land_wave(goodwill(cells.size)) }
    }
    :wait => @land_wave(0)
    :switch_pump(lane) => @bay.switch_pump(lane)
    :spend_hint if @hints_left > 0 => @hints_left -= 1
    :spend_hint => return false
  }

  true
}

// The calls, once the latest has ended this way.
spec fn with_fate(calls: [Call], fate: Fate) -> [Call] {
  latest = calls.last() else return []
  calls[..calls.size - 1] + [Call { ..latest, fate }]
}

fn Night.answer_call(edit self, earned: Size) {
  proved require @open_call() is not none

  @patience = min(@patience + earned, full_patience)
  @calls[@calls.size - 1].fate = :answered(@waves_landed)
}

// Whether the earlier calls are followed by the one that's due after this wave, if there is one.
spec fn Night.has_made_due_call(self, earlier: [Call]) -> Bool {
  opaque

  is_due = @has_calls and @patience > 0 and @waves_landed + 1 < @waves.size
  if is_due
      and caller_after(@waves_landed) is some(district)
      and steering.best_wish(@bay, @patience) is some(wish) {
    @calls
      == earlier + [Call { district, word: wish.word, pump: wish.pump, after_wave: @waves_landed }]
  } else {
    @calls == earlier
  }
}

fn Night.make_due_call(edit self) {
  proved require every is_shut in @bay.is_shut { not is_shut }
  proved require if @waves_landed % 4 == 0 { @open_call() is none }
  claim @has_made_due_call(old @calls)
  claim identical(self, Night { ..old self, calls: @calls })

  // The night has to outlast the wait that would bring the word.
  if not @has_calls or @ending() is not none or @waves_landed + 1 >= @waves.size { return }
  district = caller_after(@waves_landed) else return
  wish = steering.best_wish(@bay, @patience) else return
  @calls.push(Call { district, word: wish.word, pump: wish.pump, after_wave: @waves_landed })
}

// Whether the next wave has arrived, unless the night is over, behind any that are still drifting.
spec fn Night.has_admitted_next_wave(self, had_arrived: Int, were_drifting: [Jelly]) -> Bool {
  opaque

  left_behind = @bay.drifting.size - (@bay.arrived - had_arrived)
  next_wave = if @ending() is none { @waves[@waves_landed] } else { [] }
  0 <= left_behind <= @bay.drifting.size
    and were_drifting.ends_with(@bay.drifting[..left_behind])
    and are_dealt_as(@bay.drifting[left_behind..], next_wave)
}

fn Night.land_wave(edit self, earned: Size) {
  claim @has_admitted_next_wave(old @bay.arrived, old @bay.drifting)
  claim @waves_landed == old @waves_landed + 1 and @waves == old @waves
  claim @hauls == old @hauls and @hints_left == old @hints_left and @bay.rescued == old @bay.rescued
  claim every lane in 0..lane_count { not @bay.is_shut[lane] }
  claim @bay.piles == landed(old @bay.piles, old @bay.is_shut, old @bay.drifting)
  claim every lane in 0..lane_count {
    if (old @bay).draw(lane) == 0 { @bay.piles[lane] == old @bay.piles[lane] }
  }

  claim every jelly in old @bay.drifting { @bay.is_in_water(jelly) }

  spec lapse = if (old self).is_last_chance() { 2 } else { 0 }
  claim @patience
    == (old @patience + earned - dark_districts(old @bay) - lapse).clamp(0, full_patience)
  claim @has_calls == old @has_calls
  claim @has_made_due_call(if lapse > 0 { with_fate(old @calls, :lapsed) } else { old @calls })

  // A town whose lights are all on loses patience only when a call lapses.
  claim if lapse == 0 and every lane in 0..lane_count { (old self).bay.draw(lane) > 0 } {
    @patience >= old @patience
  }

  var cost = dark_districts(@bay)
  if @open_call() is some(call) and call.is_on_last_wave(@waves_landed) {
    @calls[@calls.size - 1].fate = :lapsed
    cost += lapse_cost
  }

  @patience = (@patience + earned - cost).clamp(0, full_patience)
  @bay.surge()
  @bay.restart_pumps()
  @waves_landed += 1
  if @ending() is none { admit_wave(edit @bay, @waves, @waves_landed) }
  @make_due_call()
}

// Only the claims call this, since they can't make a move for themselves.
pub fn played(night: Night, move: Move) -> Night {
  var after = copy night
  _ = after.play(move)
  after
}

// Whatever move leads to a call, shutting its pump and waiting brings its word, with the call still
// open and the night still going. Waiting alone doesn't.
pub proof fn every_call_can_be_answered(before: Night, move: Move, call: Call) {
  spec night = played(before, move)
  spec shut = played(night, :switch_pump(call.pump))
  spec steered = played(shut, :wait)

  require night.calls.size > before.calls.size and night.calls.last() == call

  claim steered.ending() is none and steered.bay.offers(call.word) and steered.is_answer(call.word)
  claim not night.bay.offers(call.word) and not played(night, :wait).bay.offers(call.word)

  prove steering.qualifies(night.bay, night.patience, call.word, call.pump)
  bay.same_piles_offer_the_same(played(night, :wait).bay, steering.after_wave(night.bay), call.word)
  bay.same_piles_offer_the_same(
    steered.bay,
    steering.after_wave(steering.with_pump_shut(night.bay, call.pump)),
    call.word,
  )
}
