fn cell_at(rate: Rate, sample: Sample) -> grid.Cell {
  x = (Int(sample.i) / rate.unit + rate.side - 1) / 2
  y = (Int(sample.q) / rate.unit + rate.side - 1) / 2
  u8(16 * y + x)
}

fn labels_sent(rate: Rate, bytes: Bytes) -> List<u8> {
  modulate(rate, bytes)[..symbol_count].map(sample => grid.label_of(rate, cell_at(rate, sample)))
}

test "a block's bytes can be read back from its points" (rate: Rate, bytes: Bytes) {
  samples = modulate(rate, bytes)
  var cells = [u8(0); symbol_count]
  for at in 0..symbol_count { cells[at] = cell_at(rate, samples[at]) }
  expect read_cells(rate, cells)[..capacity(rate)] == bytes[..capacity(rate)]
  expect samples[symbol_count..].all(sample => sample == signal.silence)
}

test "bytes go out lowest bit first" (rate: Rate, bytes: Bytes) {
  labels = labels_sent(rate, bytes)
  for bit in 0..8 * capacity(rate) {
    at = bit / rate.bits
    expect (((labels[at] >> 1) ^ whitening[at]) >> (bit % rate.bits)) & 1
      == (bytes[bit / 8] >> (bit % 8)) & 1
  }
}

// Ungerboeck gives the code by its parity checks, h0 = 11, h1 = 02 and h2 = 04 in octal. They hold
// across the zeros at both ends only if the block starts and ends in state 0.
test "a block meets the code's published parity checks" (rate: Rate, bytes: Bytes) {
  z = concat([[u8(0); 3], labels_sent(rate, bytes), [u8(0); 3]])
  for n in 3..z.size {
    expect (z[n] ^ z[n - 3] ^ (z[n - 1] >> 1) ^ (z[n - 2] >> 2)) & 1 == 0
  }
}

test "a run of equal bytes goes out at the usual power" {
  samples = modulate(each(Rate.all), [each(u8(0), 0x55, 0xff); max_capacity])
  power = samples.sum(sample => Int(sample.i).pow(2) + Int(sample.q).pow(2)) / symbol_count
  expect (power - signal.level.pow(2)).abs() * 8 < power
}
