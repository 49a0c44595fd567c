// From one block to a whole stream of them.
part of framing

// What an Unpacker makes of these blocks, if they're its first.
pub spec fn read_blocks(rate: Rate, limit: Int, blocks: [block.Bytes]) -> Outcome {
  last = blocks.last() else return Outcome { reports: [], partial: none }
  earlier = read_blocks(rate, limit, blocks[..blocks.size - 1])
  latest = read_block(rate, limit, last, u32.wrap(blocks.size - 1), earlier.partial)
  Outcome { reports: earlier.reports + latest.reports, partial: latest.partial }
}

// What it should have made of them, once they hold `done` messages and this much of the next.
spec fn progress(messages: [List<u8>], done: Int, packed_size: Int) -> Outcome {
  require 0 <= done <= messages.size, 0 <= packed_size <= (messages.get(done)?.size else 0)

  Outcome {
    reports: delivered(messages[..done]),
    partial: part_packed(messages[done..], packed_size),
  }
}

// Two lists have had the same reports added to their ends.
pub spec fn grow_alike(a: [Report], later_a: [Report], b: [Report], later_b: [Report]) -> Bool {
  b.is_prefix_of(later_b) and later_a == a + later_b[b.size..]
}

proof fn one_more_block(
  rate: Rate,
  limit: Int,
  messages: [List<u8>],
  done: Int,
  packed_size: Int,
  blocks: [block.Bytes],
  bytes: block.Bytes,
) {
  require 0 <= done <= messages.size, 0 <= packed_size <= (messages.get(done)?.size else 0)
  require all_fit(messages, limit),
    read_blocks(rate, limit, blocks) == progress(messages, done, packed_size)

  spec plan = packing(messages[done..], packed_size, body_size(rate))

  require is_intact(rate, bytes, u32.wrap(blocks.size)), bytes[..body_size(rate)] == plan.body

  claim read_blocks(rate, limit, blocks + [bytes])
    == progress(messages, done + plan.finished, plan.packed_size)

  a_body_reads_back(messages[done..], packed_size, body_size(rate), limit)
}

proof fn reports_only_grow(rate: Rate, limit: Int, blocks: [block.Bytes], count: Int) {
  require 0 <= count <= blocks.size
  decreases blocks.size

  claim read_blocks(rate, limit, blocks[..count]).reports
    .is_prefix_of(read_blocks(rate, limit, blocks).reports)

  if count < blocks.size {
    reports_only_grow(rate, limit, blocks[..blocks.size - 1], count)
  }
}
