// A trellis-coded modem for an echoing wire.

pub module

// Nothing that's heard on the wire may crash the modem, so every index and sum has to be proved.
must not panic

import ./modem/block
import ./modem/grid
import ./modem/signal
import ./modem/training
import ./modem/viterbi

pub type Sample = signal.Sample
pub type Rate = grid.Rate
