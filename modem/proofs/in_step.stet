// Why a Receiver keeps its place in a clean stream, however that's cut into pieces.
part of receiver

// It has kept all that it heard while waiting for a whole burst. If that came first, and unchanged,
// it has decoded every whole block since.
spec fn is_in_step(
  rate: Rate,
  heard: [Sample],
  line: Line?,
  pending: [Sample],
  blocks: [Entry],
) -> Bool {
  if heard.size < training.heard_size { return line is none and pending == heard and blocks == [] }
  if not training.starts_with_burst(heard) { return true }
  is_trained(rate, heard, line, pending, blocks) and pending.size < block.size
}

spec fn is_trained(
  rate: Rate,
  heard: [Sample],
  line: Line?,
  pending: [Sample],
  blocks: [Entry],
) -> Bool {
  used = training.heard_size + blocks.size * block.size
  line?.channel == channel.clean
    and used <= heard.size
    and pending == heard[used..]
    and every n in 0..blocks.size { reads_as(rate, sender.symbols_of(heard, n), blocks[n]) }
}

// If these symbols are any block at all, it's this one.
spec fn reads_as(rate: Rate, symbols: [Sample], entry: Entry) -> Bool {
  every sent: block.Bytes {
    if is_block(rate, sent, symbols) { entry == :block(rate, sent) }
  }
}

spec fn is_block(rate: Rate, bytes: block.Bytes, symbols: [Sample]) -> Bool {
  block.is_padded(rate, bytes) and block.carries(rate, bytes, symbols)
}

// `after` is `before`, and then the first `count` blocks that were pending.
spec fn adds_blocks(
  rate: Rate,
  pending: [Sample],
  count: Int,
  before: [Entry],
  after: [Entry],
) -> Bool {
  require 0 <= count * block.size <= pending.size

  after.size == before.size + count and before.is_prefix_of(after) and every n in 0..count {
    reads_as(
      rate,
      pending[n * block.size + max_echo_delay..(n + 1) * block.size],
      after[before.size + n],
    )
  }
}

proof fn decoding_more(
  rate: Rate,
  heard: [Sample],
  line: Line,
  pending: [Sample],
  before: [Entry],
  after: [Entry],
) {
  spec count = pending.size / block.size

  require is_trained(rate, heard, line, pending, before),
    adds_blocks(rate, pending, count, before, after)

  claim is_trained(rate, heard, line, pending[count * block.size..], after)
}
