// What an Unpacker is proved to make of a Packer's blocks, whether or not they all arrive.
//
// A damaged block is decoded, isn't admitted, and is refused by `Unpacker.take_block`. The claims
// there say that this happens to every block whose checksum is wrong, and record it as
// `Entry.refused`. `losses_are_reported` and `damage_is_reported` go on from that record.
part proofs/loss

import ./checksum { body_size, is_intact }
import ./framing {
  Entry, Outcome, Report, all_fit, all_pass, delivered, next_number, read_blocks, read_body,
  read_fragment, reports_only_grow,
}
import ./packing { Packer }
import ./unpacking { Unpacker }

// An Unpacker that's given a Packer's blocks reports the start of its messages and nothing else,
// and all of them once it has caught up.
pub proof fn blocks_read_back(packer: Packer, unpacker: Unpacker) {
  require all_fit(packer.messages, unpacker.max_message_size)
  require unpacker.blocks.is_prefix_of(packer.blocks)

  claim unpacker.reported().is_prefix_of(delivered(packer.messages))
  claim if packer.is_empty() and unpacker.blocks.size == packer.blocks.size {
    unpacker.reported() == delivered(packer.messages)
  }

  reports_only_grow(unpacker.max_message_size, packer.blocks, unpacker.blocks.size)
}

// Say that blocks are lost, damaged or made of noise, and that the Unpacker is told to skip to any
// numbers. What's delivered is still the messages that were sent, up to some point, and there's a
// `:damaged` in the place of any that are missing.
pub proof fn losses_are_reported(packer: Packer, unpacker: Unpacker, reach: [Int]) {
  require all_fit(packer.messages, unpacker.max_message_size)
  require is_what_survived(packer.blocks, unpacker.blocks, reach)

  spec all = delivered(packer.messages)
  claim any count in 0..=all.size { accounts_for(unpacker.reported(), all[..count]) }

  // An Unpacker that missed nothing would have reported the start of the messages.
  spec (limit, gone) = (unpacker.max_message_size, reach[unpacker.blocks.size])
  reports_only_grow(limit, packer.blocks, gone)
  survivors_keep_up(limit, packer.blocks, unpacker.blocks, reach)
}

// Any block that's refused, and any skip, is reported, even if no message was lost.
pub proof fn damage_is_reported(unpacker: Unpacker, at: Int) {
  require 0 <= at < unpacker.blocks.size, unpacker.blocks[at] is not :block(_, _)

  claim unpacker.reported().has(:damaged)

  reports_only_grow(unpacker.max_message_size, unpacker.blocks, at + 1)
}
