// Turns bytes into blocks of symbols, and back. A block on the wire is:
//
//   256 symbols  the data, lowest bit first
//   2 symbols    which bring the state machine back to 0, so the last data is as safe as the rest
//   15 samples   silence, while the echoes die away
//
// A receiver that has got a symbol wrong cancels the wrong echo, and on a dense grid it may never
// get one right again. The silence means that the damage ends with the block.
part proofs/bits

import ./code
import ./grid { Rate }
import ./signal { Sample }

pub const data_symbols = 256
pub const symbol_count = data_symbols + code.closing_size
pub const size = symbol_count + signal.max_echo_delay

// The capacity of a block on the densest grid, which has 7 bits in a symbol.
pub const max_capacity = data_symbols / 8 * 7

// A block's bytes. Only the first `capacity(rate)` of them are sent.
pub type Bytes = [u8; max_capacity]

pub fn capacity(rate: Rate) -> Size { data_symbols / 8 * rate.bits }

// This is mixed into the data, so that a run of equal bytes is spread over the grid, and goes out
// at the power that the rate was selected for.
const whitening = signal.pseudo_random(0x5eed_0001)

pub fn modulate(rate: Rate, bytes: Bytes) -> [Sample; size] {
  claim carries(rate, bytes, result[..symbol_count])
  claim every at in symbol_count..size { result[at] == signal.silence }

  var samples = [signal.silence; size], state: code.State = 0
  values = to_values(rate, bytes)
  for at in 0..symbol_count {
    invariant state == state_before(rate, bytes, at)
    invariant every k in 0..at {
      samples[k] == grid.sample_of(rate, label_sent(rate, bytes, k))
    }

    value = if at < data_symbols { Int(values[at]) } else { code.closing_input(state) }
    samples[at] = grid.sample_of(rate, u8(2 * value + code.check_bit(state)))
    state = code.next_state(state, value % code.input_count)
  }

  samples
}

// Returns the bytes that a block holds, given the cell of each of its symbols.
pub fn read_cells(rate: Rate, cells: [grid.Cell; symbol_count]) -> Bytes {
  claim every at in 0..capacity(rate) { result[at] == byte_read(rate, cells, at) }
  claim is_padded(rate, result)

  var bytes = [u8(0); max_capacity]
  for group in 0..group_count {
    word = read_group(rate, cells, group)
    for k in 0..rate.bits { bytes[group * rate.bits + k] = u8.wrap(word >> (8 * k)) }
  }

  bytes
}

// Cuts the bytes into one value for each symbol.
fn to_values(rate: Rate, bytes: Bytes) -> [u8; data_symbols] {
  claim every at in 0..data_symbols { result[at] == data_value(rate, bytes, at) }

  var values = [u8(0); data_symbols]
  for group in 0..group_count {
    word = load_group(rate, bytes, group)
    for k in 0..8 {
      invariant every at in 0..8 * group + k { values[at] == data_value(rate, bytes, at) }

      at = 8 * group + k
      values[at] = (u8.wrap(word >> (k * rate.bits)) ^ whitening[at]) & value_mask(rate)
    }
  }

  values
}

// A group of eight symbols holds a whole number of bytes.
const group_count = data_symbols / 8
type Group = Int where 0 <= it < group_count

inline fn load_group(rate: Rate, bytes: Bytes, group: Group) -> u64 {
  claim result == word_sent(rate, bytes, group, rate.bits)

  var word = u64(0)
  for k in 0..rate.bits { word |= u64(bytes[group * rate.bits + k]) << (8 * k) }
  word
}

inline fn read_group(rate: Rate, cells: [grid.Cell; symbol_count], group: Group) -> u64 {
  claim result == word_read(rate, cells, group, 8)

  var word = u64(0)
  for k in 0..8 {
    invariant word == word_read(rate, cells, group, k)

    at = 8 * group + k
    value = (grid.label_of(rate, cells[at]) >> 1) ^ whitening[at]
    word |= u64(value & value_mask(rate)) << (k * rate.bits)
  }

  word
}

fn value_mask(rate: Rate) -> u8 { u8((1 << rate.bits) - 1) }

// The bytes that aren't sent are zeros.
pub spec fn is_padded(rate: Rate, bytes: Bytes) -> Bool {
  every at in capacity(rate)..max_capacity { bytes[at] == 0 }
}

// These are the symbols of a block that holds these bytes.
pub spec fn carries(rate: Rate, bytes: Bytes, symbols: [Sample]) -> Bool {
  symbols.size == symbol_count and every at in 0..symbol_count {
    symbols[at] == grid.sample_of(rate, label_sent(rate, bytes, at))
  }
}

// The same, and they're all of the bytes.
pub spec fn is_sent_as(rate: Rate, bytes: Bytes, symbols: [Sample]) -> Bool {
  is_padded(rate, bytes) and carries(rate, bytes, symbols)
}

// These are the cells of that block's symbols.
pub spec fn are_cells_of(rate: Rate, bytes: Bytes, cells: [grid.Cell; symbol_count]) -> Bool {
  every at in 0..symbol_count { cells[at] == grid.cell_of(rate, label_sent(rate, bytes, at)) }
}

pub spec fn label_sent(rate: Rate, bytes: Bytes, at: Int) -> u8 {
  require 0 <= at
  claim grid.is_label(rate, result)

  state = state_before(rate, bytes, at)
  u8(2 * value_sent(rate, bytes, at, state) + code.check_bit(state))
}

pub spec fn state_before(rate: Rate, bytes: Bytes, at: Int) -> code.State {
  if at <= 0 { return 0 }
  state = state_before(rate, bytes, at - 1)
  code.next_state(state, value_sent(rate, bytes, at - 1, state) % code.input_count)
}

// A block's bytes can be read back from the cells of its symbols.
pub proof fn cells_read_back(rate: Rate, bytes: Bytes, cells: [grid.Cell; symbol_count]) {
  require is_padded(rate, bytes), are_cells_of(rate, bytes, cells)

  claim read_cells(rate, cells) == bytes

  prove every at in 0..capacity(rate) { byte_read(rate, cells, at) == bytes[at] } by {
    group_reads_back(rate, bytes, cells, at / rate.bits)
    word_holds_byte(rate, bytes, at / rate.bits, at % rate.bits, rate.bits)
  }
}

// The search can trace a block back from state 0.
pub proof fn ends_in_state_zero(rate: Rate, bytes: Bytes) {
  claim state_before(rate, bytes, symbol_count) == 0
}

// A label's lowest bit comes from the state, and its next two lead to the next state.
pub proof fn labels_follow_the_code(rate: Rate, bytes: Bytes, at: Int) {
  require 0 <= at

  spec label = Int(label_sent(rate, bytes, at))
  spec state = state_before(rate, bytes, at)
  claim label % 2 == state % 2
  claim state_before(rate, bytes, at + 1) == code.next_state(state, label / 2 % 4)
}
