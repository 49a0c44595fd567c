// Why a Receiver keeps its place in a clean stream, however that's cut into pieces.
part of receiver

// It has kept all that it heard while waiting for a whole burst. If that came first, and unchanged,
// it has decoded every whole block since.
spec fn is_in_step(
  rate: Rate,
  heard: [Sample],
  line: Line?,
  pending: [Sample],
  blocks: [Entry],
) -> Bool {
  if heard.size < burst.heard_size { return line is none and pending == heard and blocks == [] }
  if not burst.is_start_of(heard) { return true }
  is_trained(rate, heard, line, pending, blocks) and pending.size < block.size
}

spec fn is_trained(
  rate: Rate,
  heard: [Sample],
  line: Line?,
  pending: [Sample],
  blocks: [Entry],
) -> Bool {
  used = burst.heard_size + blocks.size * block.size
  line?.channel == channel.clean
    and used <= heard.size
    and pending == heard[used..]
    and every n in 0..blocks.size { reads_as(rate, sender.symbols_of(heard, n), blocks, n) }
}

// If these symbols are any good block with this number, it was taken as that, unless the one
// before it was refused.
spec fn reads_as(rate: Rate, symbols: [Sample], blocks: [Entry], n: Int) -> Bool {
  require 0 <= n < blocks.size

  not follows_a_block(blocks, n) or every sent: block.Bytes {
    if block.is_sent_as(rate, sent, symbols) and checksum.is_intact(rate, sent, u32.wrap(n)) {
      blocks[n] == :block(rate, sent)
    }
  }
}

spec fn follows_a_block(blocks: [Entry], n: Int) -> Bool {
  require 0 <= n <= blocks.size

  n == 0 or blocks[n - 1] is :block(_, _)
}

// It has counted every block, and suspects no gap unless it refused the last.
spec fn is_counting(watch: GapWatch, unpacker: Unpacker) -> Bool {
  unpacker.block_number == u32.wrap(unpacker.blocks.size)
    and (watch == gaps.calm or not follows_a_block(unpacker.blocks, unpacker.blocks.size))
}

// `after` is `before`, and then the first `count` blocks that were pending.
spec fn adds_blocks(
  rate: Rate,
  pending: [Sample],
  count: Int,
  before: [Entry],
  after: [Entry],
) -> Bool {
  require 0 <= count * block.size <= pending.size

  after.size == before.size + count and before.is_prefix_of(after) and every n in 0..count {
    reads_as(
      rate,
      pending[n * block.size + max_echo_delay..(n + 1) * block.size],
      after,
      before.size + n,
    )
  }
}

proof fn decoding_more(
  rate: Rate,
  heard: [Sample],
  line: Line,
  pending: [Sample],
  before: [Entry],
  after: [Entry],
) {
  spec count = pending.size / block.size

  require is_trained(rate, heard, line, pending, before),
    adds_blocks(rate, pending, count, before, after)

  claim is_trained(rate, heard, line, pending[count * block.size..], after)
}

// No block of a clean stream is refused, since the one before it wasn't.
proof fn all_are_taken(near: Sender, heard: [Sample], blocks: [Entry], count: Int) {
  require heard.is_prefix_of(near.sent), 0 <= count <= blocks.size
  require burst.heard_size + blocks.size * block.size <= heard.size
  require every n in 0..blocks.size { reads_as(near.rate, sender.symbols_of(heard, n), blocks, n) }
  decreases count

  claim every n in 0..count { blocks[n] == near.packer.blocks[n] }

  if count > 0 { all_are_taken(near, heard, blocks, count - 1) }
}
