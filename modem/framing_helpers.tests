// Helpers for the tests of packing and unpacking.
import crc
import system
import ./block
import ./framing { Event }
import ./grid { Rate }
import ./packing { Packer }
import ./unpacking { Unpacker }

pub fn pack(rate: Rate, messages: [List<u8>]) -> List<block.Bytes> {
  var packer = Packer.new(rate), blocks = List<block.Bytes>()
  for message in messages { packer.add(message) }
  while not packer.is_empty() { blocks.push(packer.next_block()) }
  blocks
}

// What a receiver does with a block while it suspects no gap.
pub fn take_if_intact(edit unpacker: Unpacker, bytes: block.Bytes, edit events: List<Event>) {
  unpacker.take_block(bytes, is_admitted: unpacker.offset_of(bytes) == 0, edit events)
}

pub fn unpack(
  rate: Rate,
  blocks: [block.Bytes],
  limit: Size = system.default_decode_limit,
) -> List<Event> {
  var unpacker = Unpacker.new(rate, limit), events = List<Event>()
  for bytes in blocks { take_if_intact(edit unpacker, bytes, edit events) }
  events
}

pub fn counting_bytes(size: Size, first: Int = 1) -> List<u8> {
  List.filled_by(size, i => u8.wrap(first + i))
}

// A block of the sparsest grid with this body, and the right checksum.
pub fn forged(body: [u8], number: u32 = 0) -> block.Bytes {
  var bytes = [u8(0); block.max_capacity]
  bytes[..body.size].copy_from(body)
  bytes.store_le32(60, crc.crc32(number, bytes[..60]))
  bytes
}
