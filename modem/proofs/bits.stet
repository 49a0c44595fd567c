// Why a block's bytes read back: each group of eight symbols is one word, cut up and put together.
part of block

spec fn value_sent(rate: Rate, bytes: Bytes, at: Int, state: code.State) -> Int {
  require 0 <= at
  claim 0 <= result < 1 << rate.bits

  if at < data_symbols { Int(data_value(rate, bytes, at)) } else { code.closing_input(state) }
}

spec fn data_value(rate: Rate, bytes: Bytes, at: Int) -> u8 {
  require 0 <= at < data_symbols
  claim result <= value_mask(rate)

  (u8.wrap(word_sent(rate, bytes, at / 8, rate.bits) >> (at % 8 * rate.bits)) ^ whitening[at])
    & value_mask(rate)
}

// The word that a group's first `count` bytes make.
spec fn word_sent(rate: Rate, bytes: Bytes, group: Group, count: Int) -> u64 {
  require 0 <= count <= rate.bits
  claim result >> (8 * count) == 0

  if count == 0 { return 0 }
  word_sent(rate, bytes, group, count - 1)
    | (u64(bytes[group * rate.bits + count - 1]) <<% (8 * (count - 1)))
}

spec fn byte_read(rate: Rate, cells: [grid.Cell; symbol_count], at: Int) -> u8 {
  require 0 <= at < capacity(rate)

  u8.wrap(word_read(rate, cells, at / rate.bits, 8) >> (8 * (at % rate.bits)))
}

spec fn value_read(rate: Rate, cells: [grid.Cell; symbol_count], at: Int) -> u8 {
  require 0 <= at < data_symbols

  ((grid.label_of(rate, cells[at]) >> 1) ^ whitening[at]) & value_mask(rate)
}

spec fn field(rate: Rate, word: u64, k: Int) -> u8 {
  require 0 <= k < 8

  u8.wrap(word >> (k * rate.bits)) & value_mask(rate)
}

// The word that a group's first `count` symbols make.
spec fn word_read(rate: Rate, cells: [grid.Cell; symbol_count], group: Group, count: Int) -> u64 {
  require 0 <= count <= 8

  if count == 0 { return 0 }
  word_read(rate, cells, group, count - 1)
    | (u64(value_read(rate, cells, 8 * group + count - 1)) <<% ((count - 1) * rate.bits))
}

spec fn low_fields(rate: Rate, word: u64, count: Int) -> u64 {
  require 0 <= count <= 8

  word & ((u64(1) <<% (count * rate.bits)) -% 1)
}

proof fn one_more_field(rate: Rate, word: u64, k: Int) {
  require 0 <= k < 8

  claim low_fields(rate, word, k) | (u64(field(rate, word, k)) <<% (k * rate.bits))
    == low_fields(rate, word, k + 1)
}

proof fn value_reads_back(
  rate: Rate,
  bytes: Bytes,
  cells: [grid.Cell; symbol_count],
  group: Group,
  k: Int,
) {
  require are_cells_of(rate, bytes, cells), 0 <= k < 8

  spec at = 8 * group + k
  claim value_read(rate, cells, at) == field(rate, word_sent(rate, bytes, group, rate.bits), k)

  grid.labels_read_back(rate, label_sent(rate, bytes, at))
  whitening_comes_off(
    u8.wrap(word_sent(rate, bytes, group, rate.bits) >> (k * rate.bits)),
    whitening[at],
    value_mask(rate),
  )
}

proof fn whitening_comes_off(value: u8, noise: u8, mask: u8) {
  claim (((value ^ noise) & mask) ^ noise) & mask == value & mask
}

proof fn word_reads_back(
  rate: Rate,
  bytes: Bytes,
  cells: [grid.Cell; symbol_count],
  group: Group,
  count: Int,
) {
  require are_cells_of(rate, bytes, cells), 0 <= count <= 8

  claim word_read(rate, cells, group, count)
    == low_fields(rate, word_sent(rate, bytes, group, rate.bits), count)

  if count > 0 {
    word_reads_back(rate, bytes, cells, group, count - 1)
    value_reads_back(rate, bytes, cells, group, count - 1)
    one_more_field(rate, word_sent(rate, bytes, group, rate.bits), count - 1)
  }
}

proof fn group_reads_back(
  rate: Rate,
  bytes: Bytes,
  cells: [grid.Cell; symbol_count],
  group: Group,
) {
  require are_cells_of(rate, bytes, cells)

  claim word_read(rate, cells, group, 8) == word_sent(rate, bytes, group, rate.bits)

  word_reads_back(rate, bytes, cells, group, 8)
}

proof fn word_holds_byte(rate: Rate, bytes: Bytes, group: Group, k: Int, count: Int) {
  require 0 <= k < count <= rate.bits

  claim u8.wrap(word_sent(rate, bytes, group, count) >> (8 * k)) == bytes[group * rate.bits + k]

  if k < count - 1 { word_holds_byte(rate, bytes, group, k, count - 1) }
  one_more_byte(
    word_sent(rate, bytes, group, count - 1),
    bytes[group * rate.bits + count - 1],
    count - 1,
    k,
  )
}

proof fn one_more_byte(word: u64, byte: u8, count: Int, k: Int) {
  require 0 <= k <= count < 8, word >> (8 * count) == 0

  claim u8.wrap((word | (u64(byte) <<% (8 * count))) >> (8 * k))
    == if k == count { byte } else { u8.wrap(word >> (8 * k)) }
}
