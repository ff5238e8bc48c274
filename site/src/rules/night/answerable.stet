// The proof that every call can be answered.
part of night

// Whatever move leads to a call, shutting its pump and waiting brings its word, with the call still
// open and the night still going. Waiting alone doesn't.
pub proof fn every_call_can_be_answered(before: Night, move: Move, call: Call) {
  spec night = played(before, move)
  spec shut = played(night, :switch_pump(call.pump))
  spec steered = played(shut, :wait)

  require night.calls.size > before.calls.size and night.calls.last() == call

  claim steered.ending() is none and steered.bay.offers(call.word) and steered.is_answer(call.word)
  claim not night.bay.offers(call.word) and not played(night, :wait).bay.offers(call.word)

  prove steering.qualifies(night.bay, night.patience, call.word, call.pump)
  bay.same_piles_offer_the_same(played(night, :wait).bay, steering.after_wave(night.bay), call.word)
  bay.same_piles_offer_the_same(
    steered.bay,
    steering.after_wave(steering.with_pump_shut(night.bay, call.pump)),
    call.word,
  )
}
