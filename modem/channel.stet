// What the receiver has to undo: the wire's loss and phase shift, and its echoes.
import ./signal { Sample }

// A gain of 1 in an Echo, and in an Inverse.
pub const echo_unity = 1 << 12
pub const inverse_unity = 1 << 19

// An echo's complex gain, relative to the direct signal.
pub data Echo { re: EchoPart, im: EchoPart }
pub type EchoPart = i16 where -32_767 <= it

// One over the complex gain of the direct signal.
pub data Inverse { re: InversePart, im: InversePart }
pub type InversePart = Int where -(1 << 39) <= it <= 1 << 39

// The echo at index k arrives k + 1 samples after the direct signal.
pub data Channel { inverse: Inverse, echoes: [Echo; signal.max_echo_delay] }

// A wire that changes nothing.
pub const clean = Channel {
  inverse: Inverse { re: inverse_unity, im: 0 },
  echoes: [Echo { re: 0, im: 0 }; signal.max_echo_delay],
}

// Returns what's left of a sample once the wire's gain is undone, and the last of `sent` and the
// echoes of the rest are taken away.
pub fn Channel.unexplained(self, heard: Sample, sent: [Sample]) -> (Int, Int) {
  require sent.size == 1 + signal.max_echo_delay
  claim if self == clean and sent.last() == heard { result == (0, 0) }

  var echo_i = 0, echo_q = 0
  for k, echo in @echoes {
    earlier = sent[signal.max_echo_delay - 1 - k]
    echo_i += Int(earlier.i) * echo.re - Int(earlier.q) * echo.im
    echo_q += Int(earlier.i) * echo.im + Int(earlier.q) * echo.re
  }

  i = (heard.i * @inverse.re - heard.q * @inverse.im) / inverse_unity
  q = (heard.i * @inverse.im + heard.q * @inverse.re) / inverse_unity
  latest = sent[signal.max_echo_delay]
  (i - latest.i - echo_i / echo_unity, q - latest.q - echo_q / echo_unity)
}
