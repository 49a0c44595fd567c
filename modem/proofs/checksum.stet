// Why a checksum always shows which block number it started from: no step of a CRC loses a bit.
part of checksum

proof fn registers_stay_apart(a: u32, b: u32, body: [u8], count: Int) {
  require 0 <= count <= body.size

  claim if a != b {
    crc.Crc.register_after(a, crc_polynomial, body, count)
      != crc.Crc.register_after(b, crc_polynomial, body, count)
  }

  if count > 0 {
    registers_stay_apart(a, b, body, count - 1)
    shifts_stay_apart(
      crc.Crc.register_after(a, crc_polynomial, body, count - 1) ^ u32(body[count - 1]),
      crc.Crc.register_after(b, crc_polynomial, body, count - 1) ^ u32(body[count - 1]),
      8,
    )
  }
}

proof fn shifts_stay_apart(a: u32, b: u32, count: Int) {
  claim if a != b {
    crc.Crc.shift_bits(a, crc_polynomial, count) != crc.Crc.shift_bits(b, crc_polynomial, count)
  }

  if count > 0 {
    shifts_stay_apart(a, b, count - 1)
    one_shift_loses_nothing(
      crc.Crc.shift_bits(a, crc_polynomial, count - 1),
      crc.Crc.shift_bits(b, crc_polynomial, count - 1),
    )
  }
}

proof fn one_shift_loses_nothing(a: u32, b: u32) {
  claim if a != b {
    crc.Crc.shift_one_bit(a, crc_polynomial) != crc.Crc.shift_one_bit(b, crc_polynomial)
  } by bits
}
