// The checksum in a block's last four bytes. It's a little-endian CRC-32 of the rest of the block,
// which starts from the block's number in the stream. So if blocks go missing, parts of two
// messages can't be joined.
part proofs/checksum

import crc
import ./block
import ./grid { Rate }

const checksum_size = 4
const crc_polynomial: u32 = 0xedb8_8320

// How many of a block's bytes come before its checksum.
pub fn body_size(rate: Rate) -> Size { block.capacity(rate) - checksum_size }

pub fn add(rate: Rate, edit bytes: block.Bytes, block_number: u32) {
  claim is_intact(rate, bytes, block_number)

  end = body_size(rate)
  bytes.store_le32(end, crc.crc32(block_number, bytes[..end]))
}

pub fn is_intact(rate: Rate, bytes: block.Bytes, block_number: u32) -> Bool {
  bytes.load_le32(body_size(rate)) == crc.crc32(block_number, bytes[..body_size(rate)])
}

// Returns the one number at which a block passes its checksum, by running that backward.
pub fn number_of(rate: Rate, bytes: block.Bytes) -> u32 {
  claim is_intact(rate, bytes, result)

  body = bytes[..body_size(rate)]
  var register = ~bytes.load_le32(body.size)
  spec last = register
  for at, byte in reverse body {
    invariant every first: u32 {
      if crc.Crc.register_after(first, crc_polynomial, body, at) == register {
        crc.Crc.register_after(first, crc_polynomial, body, body.size) == last
      }
    }

    register = step_back(register) ^ u32(byte)
  }

  ~register
}

fn step_back(register: u32) -> u32 {
  claim crc.Crc.shift_bits(result, crc_polynomial, 8) == register by bits

  (register <<% 8) ^ backward_steps[register >> 24]
}

// What comes of a register's top byte when a CRC is run backward by eight bits.
const backward_steps: [u32; 256] = list_backward_steps()

fn list_backward_steps() -> [u32; 256] {
  var steps = [u32(0); 256]
  for top in 0..256 {
    var register = u32(top) << 24
    for _ in 0..8 {
      // The top bit shows whether the polynomial was mixed in.
      was_mixed = register >> 31
      register = ((register ^ (crc_polynomial *% was_mixed)) <<% 1) | was_mixed
    }

    steps[top] = register
  }

  steps
}

// No block passes for another of the 2^32 that come in a row.
pub proof fn a_block_has_one_number(rate: Rate, bytes: block.Bytes, a: u32, b: u32) {
  require is_intact(rate, bytes, a), is_intact(rate, bytes, b)

  claim a == b

  registers_stay_apart(~a, ~b, bytes[..body_size(rate)], body_size(rate))
}
