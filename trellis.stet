// A trellis-coded modem for an echoing wire.

pub module

// Nothing that's heard on the wire may crash the modem, so every index and sum has to be proved.
must not panic

import ./modem/decibels
import ./modem/framing
import ./modem/grid
import ./modem/selection
import ./modem/signal
import ./modem/training
import ./modem/viterbi

pub type Sample = signal.Sample
pub type Rate = grid.Rate
pub type Decibels = decibels.Decibels
pub type Line = training.Line

// Returns the samples to send so that the far end can `measure` the wire.
pub fn training_burst() -> List<Sample> { copy training.burst[..] }

// Measures a wire by the first whole training burst in these samples, or returns none if they hold
// none. The burst ends in 15 samples of silence, so on a wire with more delay than that, listen on.
pub fn measure(heard: [Sample]) -> Line? {
  (_, line) = try training.find(heard)
  line
}

// Returns the signal-to-noise ratio at which a rate loses fewer than one block in 1,000.
pub fn required_snr(rate: Rate) -> Decibels { selection.required_snr(rate) }
