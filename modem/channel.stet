// What the receiver has to undo: the wire's loss and phase shift, and its echoes.
import ./signal

// A gain of 1 in an Echo, and in an Inverse.
pub const echo_unity = 1 << 12
pub const inverse_unity = 1 << 19

// An echo's complex gain, relative to the direct signal.
pub data Echo { re: EchoPart, im: EchoPart }
pub type EchoPart = i16 where -32_767 <= it

// One over the complex gain of the direct signal.
pub data Inverse { re: InversePart, im: InversePart }
pub type InversePart = Int where -(1 << 39) <= it <= 1 << 39

// The echo at index k arrives k + 1 samples after the direct signal.
pub data Channel { inverse: Inverse, echoes: [Echo; signal.max_echo_delay] }

// A wire that changes nothing.
pub const clean = Channel {
  inverse: Inverse { re: inverse_unity, im: 0 },
  echoes: [Echo { re: 0, im: 0 }; signal.max_echo_delay],
}
