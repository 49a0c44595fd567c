// Turns bytes into blocks of symbols, and back. A block on the wire is:
//
//   256 symbols  the data, lowest bit first
//   2 symbols    which bring the state machine back to 0, so the last data is as safe as the rest
//   15 samples   silence, while the echoes die away
//
// A receiver that has got a symbol wrong cancels the wrong echo, and on a dense grid it may never
// get one right again. The silence means that the damage ends with the block.
import ./code
import ./grid { Rate }
import ./signal { Sample }

pub const data_symbols = 256
pub const symbol_count = data_symbols + code.closing_size
pub const size = symbol_count + signal.max_echo_delay

// A block's bytes. Only the first `capacity(rate)` of them are sent.
pub type Bytes = [u8; 224]

pub fn capacity(rate: Rate) -> Size { data_symbols / 8 * rate.bits }

// This is mixed into the data, so that a run of equal bytes is spread over the grid, and goes out
// at the power that the rate was selected for.
const whitening = signal.pseudo_random(0x5eed_0001)

pub fn modulate(rate: Rate, bytes: Bytes) -> [Sample; size] {
  var samples = [signal.silence; size], state: code.State = 0
  values = to_values(rate, bytes)
  for at in 0..symbol_count {
    value = if at < data_symbols { Int(values[at]) } else { code.closing_input(state) }
    samples[at] = grid.sample_of(rate, u8(2 * value + code.check_bit(state)))
    state = code.next_state(state, value % code.input_count)
  }

  samples
}

// Returns the bytes that a block holds, given the cell of each of its symbols.
pub fn read_cells(rate: Rate, cells: [grid.Cell; symbol_count]) -> Bytes {
  var bytes = [u8(0); 224]
  for group in 0..data_symbols / 8 {
    var word = u64(0)
    for k in 0..8 {
      at = 8 * group + k
      value = (grid.label_of(rate, cells[at]) >> 1) ^ whitening[at]
      word |= u64(value & value_mask(rate)) << (k * rate.bits)
    }

    for k in 0..rate.bits { bytes[group * rate.bits + k] = u8.wrap(word >> (8 * k)) }
  }

  bytes
}

// Cuts the bytes into one value for each symbol. Eight symbols hold a whole number of bytes.
fn to_values(rate: Rate, bytes: Bytes) -> [u8; data_symbols] {
  var values = [u8(0); data_symbols]
  for group in 0..data_symbols / 8 {
    var word = u64(0)
    for k in 0..rate.bits { word |= u64(bytes[group * rate.bits + k]) << (8 * k) }
    for k in 0..8 {
      at = 8 * group + k
      values[at] = (u8.wrap(word >> (k * rate.bits)) ^ whitening[at]) & value_mask(rate)
    }
  }

  values
}

fn value_mask(rate: Rate) -> u8 { u8((1 << rate.bits) - 1) }
