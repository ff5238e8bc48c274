// How a night keeps track of the town's calls: making one, answering it and letting it lapse. The
// spec functions at the end say the same for the claims on a move, and the code uses none of them.
part of night

pub fn Night.open_call(self) -> read Call? {
  latest = try @calls.last()
  if latest.fate == :open { latest } else { none }
}

// The call that can still be answered, or else one that has ended since the last wave came in.
pub fn Night.call_on_show(self) -> read Call? {
  latest = try @calls.last()
  is_news = match latest.fate {
    :open => @ending() is none
    :answered(after_wave) => after_wave == @waves_landed
    :lapsed => latest.waves_left(@waves_landed) == 0
  }

  if is_news { latest } else { none }
}

pub fn Night.is_answer(self, word: Str) -> Bool { @open_call() is some(call) and call.word == word }

fn Night.make_due_call(edit self) {
  proved require every is_shut in @bay.is_shut { not is_shut }
  proved require if @waves_landed % 4 == 0 { @open_call() is none }
  claim @has_made_due_call(old @calls)
  claim identical(self, Night { ..old self, calls: @calls })

  // The night has to outlast the wait that would bring the word.
  if not @has_calls or @ending() is not none or @waves_landed + 1 >= @waves.size { return }
  district = caller_after(@waves_landed) else return
  wish = steering.best_wish(@bay, @patience) else return
  @calls.push(Call { district, word: wish.word, pump: wish.pump, after_wave: @waves_landed })
}

fn Night.answer_call(edit self, earned: Size) {
  proved require @open_call() is not none

  @patience = min(@patience + earned, full_patience)
  @calls[@calls.size - 1].fate = :answered(@waves_landed)
}

// This is called as a wave lands, before it's counted. Returns whether a call has lapsed.
fn Night.lapse_due_call(edit self) -> Bool {
  is_due = @open_call() is some(call) and call.is_on_last_wave(@waves_landed)
  if is_due { @calls[@calls.size - 1].fate = :lapsed }
  is_due
}

spec fn Night.calls_for(self, letters: [u8]) -> Bool {
  @calls.last() is some(call) and call.fate == :open and call.word.bytes == letters
}

pub spec fn Night.is_answered_by(self, move: Move) -> Bool {
  move is :lift(cells) and @calls_for(@bay.letters_in(cells))
}

// Whether the next wave is the third since a call that's still open.
spec fn Night.is_last_chance(self) -> Bool {
  @calls.last() is some(call) and call.fate == :open and @waves_landed + 1 == call.after_wave + 3
}

// The calls, once the latest has ended this way.
spec fn with_fate(calls: [Call], fate: Fate) -> [Call] {
  latest = calls.last() else return []
  calls[..calls.size - 1] + [Call { ..latest, fate }]
}

// Whether the earlier calls are followed by the one that's due after this wave, if there is one.
spec fn Night.has_made_due_call(self, earlier: [Call]) -> Bool {
  opaque

  is_due = @has_calls and @patience > 0 and @waves_landed + 1 < @waves.size
  if is_due
      and caller_after(@waves_landed) is some(district)
      and steering.best_wish(@bay, @patience) is some(wish) {
    @calls
      == earlier + [Call { district, word: wish.word, pump: wish.pump, after_wave: @waves_landed }]
  } else {
    @calls == earlier
  }
}
