// When a call's notice has the tip about shutting a pump, which teaches the night's first call.
import ./night { Night }
import ./search

pub fn suggests_steering(night: Night) -> Bool {
  claim never panics
  claim terminates

  // It's just while the word is missing, and the call would outlast the wave that might bring it.
  claim result
    == (night.calls is [first]
      and first.fate == :open
      and first.after_wave + 3 - night.waves_landed is 2 | 3
      and not night.bay.offers(first.word))

  call = night.open_call() else return false
  night.calls.size == 1
    and not call.is_on_last_wave(night.waves_landed)
    and not search.chains_spelling(night.bay, call.word).any(chain => night.bay.flaw(chain) is none)
}
