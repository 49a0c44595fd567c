// What travels on the wire.

// One complex baseband sample. The modem sends one for each symbol.
pub data Sample { i: i16, q: i16 }

pub const silence = Sample { i: 0, q: 0 }

// The root mean square of what's sent, on every grid. It's an eighth of a sample's range, which
// leaves room for the grid's corners and for echoes that add up.
pub const level = 4096

// The latest that an echo can arrive, in samples after the direct signal, and still be canceled.
pub const max_echo_delay = 15

// Returns bytes that look random, and that both ends know: the top bytes of Marsaglia's xorshift32.
pub fn pseudo_random(seed: u32) -> [u8; 256] {
  var bytes = [u8(0); 256], state = seed
  for edit byte in bytes {
    state ^= state <<% 13
    state ^= state >> 17
    state ^= state <<% 5
    byte = u8(state >> 24)
  }

  bytes
}
