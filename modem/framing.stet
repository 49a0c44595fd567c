// How messages are laid out in blocks, for packing.stet to write and unpacking.stet to read. A
// block holds fragments of messages, then zeros, and then its checksum. A fragment is:
//
//   1 byte    0x80, plus 1 if it starts a message, plus 2 if it ends one
//   1 byte    its size
//   the rest  that much of the message
part proofs/format, proofs/stream

import ./block
import ./checksum { body_size, is_intact }
import ./grid { Rate }

pub const fragment_mark: u8 = 0x80
pub const starts_message: u8 = 1
pub const ends_message: u8 = 2
pub const header_size = 2

pub type Event =
  | message(List<u8>)
  // A block didn't survive the wire. Any message that had a part in it is lost.
  | damaged
  // A message was longer than the receiver's `max_message_size`, and is dropped.
  | too_long
  // The receiver has heard another 2,048 samples, and still hasn't found a burst or refresh to
  // join.
  | no_link
