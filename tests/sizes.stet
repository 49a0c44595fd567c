// The sizes that README.md gives. They're written out here, and not taken from the modem, so that
// the tests and benchmarks notice if its own change.
import ../trellis { Rate }

// In samples.
pub const burst_size = 543
pub const block_size = 273
pub const refresh_size = 864

// The bytes of a message that fills exactly one block.
pub fn full_message_size(rate: Rate) -> Size { 32 * rate.bits - 6 }
