// From one block to a whole stream of them.
part of framing

// One step of a stream, as a Packer wrote it or an Unpacker was given it.
pub spec type Entry =
  | block(Rate, block.Bytes)
  // A block that the receiver didn't admit, as it doesn't any whose checksum is wrong.
  | refused
  // A refresh showed that blocks were missed, and that the next has this number.
  | skip(u32)

// The number of the block that should follow these.
pub spec fn next_number(blocks: [Entry]) -> u32 {
  last = blocks.last() else return 0
  if last is :skip(number) { number } else { next_number(blocks[..blocks.size - 1]) +% 1 }
}

// Each `:block` passes its checksum at its place.
pub spec fn all_pass(blocks: [Entry]) -> Bool {
  last = blocks.last() else return true
  earlier = blocks[..blocks.size - 1]
  all_pass(earlier)
    and if last is :block(rate, bytes) {
      is_intact(rate, bytes, next_number(earlier))
    } else {
      true
    }
}

spec fn read_entry(limit: Int, entry: Entry, partial: [u8]?) -> Outcome {
  match entry {
    :block(rate, bytes) => read_body(bytes[..body_size(rate)], limit, partial)
    :refused | :skip(_) => lost()
  }
}

// What an Unpacker makes of these blocks, if they're its first.
pub spec fn read_blocks(limit: Int, blocks: [Entry]) -> Outcome {
  last = blocks.last() else return Outcome { reports: [], partial: none }
  earlier = read_blocks(limit, blocks[..blocks.size - 1])
  latest = read_entry(limit, last, earlier.partial)
  Outcome { reports: earlier.reports + latest.reports, partial: latest.partial }
}

// What it should have made of them, once they hold `done` messages and this much of the next.
pub spec fn progress(messages: [List<u8>], done: Int, packed_size: Int) -> Outcome {
  require 0 <= done <= messages.size, 0 <= packed_size <= (messages.get(done)?.size else 0)

  Outcome {
    reports: delivered(messages[..done]),
    partial: part_packed(messages[done..], packed_size),
  }
}

// A list of reports and a list of events have had the same things added to their ends.
pub spec fn grow_alike(
  before: [Report],
  after: [Report],
  earlier: [Event],
  events: [Event],
) -> Bool {
  reports_of(earlier).is_prefix_of(reports_of(events))
    and after == before + reports_of(events)[earlier.size..]
}

pub proof fn one_more_block(
  rate: Rate,
  limit: Int,
  messages: [List<u8>],
  done: Int,
  packed_size: Int,
  blocks: [Entry],
  bytes: block.Bytes,
) {
  require 0 <= done <= messages.size, 0 <= packed_size <= (messages.get(done)?.size else 0)
  require all_fit(messages, limit),
    read_blocks(limit, blocks) == progress(messages, done, packed_size)

  spec plan = packing(messages[done..], packed_size, body_size(rate))

  require bytes[..body_size(rate)] == plan.body

  claim read_blocks(limit, blocks + [Entry.block(rate, bytes)])
    == progress(messages, done + plan.finished, plan.packed_size)

  a_body_reads_back(messages[done..], packed_size, body_size(rate), limit)
}

pub proof fn reports_only_grow(limit: Int, blocks: [Entry], count: Int) {
  require 0 <= count <= blocks.size
  decreases blocks.size

  claim read_blocks(limit, blocks[..count]).reports.is_prefix_of(read_blocks(limit, blocks).reports)

  if count < blocks.size { reports_only_grow(limit, blocks[..blocks.size - 1], count) }
}
