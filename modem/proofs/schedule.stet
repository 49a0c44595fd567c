// What a RefreshingSender's stream is, sample by sample.
part of refreshing

pub spec data Stream { interval: Interval, blocks: List<Entry>, samples: List<Sample> }

// How many blocks are left before a refresh, once `count` have gone out. At 0, one is due.
pub spec fn blocks_left(interval: Interval, count: Int) -> Int {
  claim 0 <= result < interval

  if count <= 0 { return 0 }
  before = blocks_left(interval, count - 1)
  if before == 0 { interval - 1 } else { before - 1 }
}

// The size of the refresh that goes out with block n, if there is one.
pub spec fn preface_size(interval: Interval, n: Int) -> Int {
  if blocks_left(interval, n) == 0 { refresh.size } else { 0 }
}

// How many samples the first `count` blocks take, with their refreshes.
pub spec fn size_of(interval: Interval, count: Int) -> Int {
  claim result >= 0

  if count <= 0 { return 0 }
  size_of(interval, count - 1) + preface_size(interval, count - 1) + block.size
}

pub spec fn digest_of(blocks: [Entry]) -> u32 {
  last = blocks.last() else return 0
  :block(rate, bytes) = last else return 0
  refresh.add_to_digest(digest_of(blocks[..blocks.size - 1]), rate, bytes)
}

pub spec fn rate_of(entry: Entry) -> Rate {
  if entry is :block(rate, _) { rate } else { :qam8 }
}

pub spec fn header_of(interval: Interval, earlier: [Entry], rate: Rate) -> Header {
  Header { rate, block_number: u32.wrap(earlier.size), digest: digest_of(earlier), interval }
}

// These samples are the block that follows the `earlier` ones, with its refresh if one is due.
pub spec fn is_next(interval: Interval, earlier: [Entry], entry: Entry, samples: [Sample]) -> Bool {
  :block(rate, bytes) = entry else return false
  start = preface_size(interval, earlier.size)
  samples.size == start + block.size
    and (start > 0 or (earlier.last() is some(last) and rate_of(last) == rate))
    and every at in 0..start {
      samples[at] == refresh.sample_sent(header_of(interval, earlier, rate), at)
    }
    and block.is_padded(rate, bytes)
    and checksum.is_intact(rate, bytes, u32.wrap(earlier.size))
    and block.carries(rate, bytes, samples[start..start + block.symbol_count])
    and every at in start + block.symbol_count..samples.size { samples[at] == signal.silence }
}

pub spec fn is_stream(interval: Interval, blocks: [Entry], samples: [Sample]) -> Bool {
  decreases blocks.size
  claim if result { samples.size == size_of(interval, blocks.size) }

  last = blocks.last() else return samples.size == 0
  (earlier, start) = (blocks[..blocks.size - 1], size_of(interval, blocks.size - 1))
  start <= samples.size
    and is_stream(interval, earlier, samples[..start])
    and is_next(interval, earlier, last, samples[start..])
}

// Block n is where it belongs in the stream.
pub proof fn holds_block(interval: Interval, blocks: [Entry], samples: [Sample], n: Int) {
  require is_stream(interval, blocks, samples), 0 <= n < blocks.size
  decreases blocks.size

  spec (start, end) = (size_of(interval, n), size_of(interval, n + 1))
  claim end <= samples.size and is_next(interval, blocks[..n], blocks[n], samples[start..end])

  spec last = blocks.size - 1
  if n < last {
    holds_block(interval, blocks[..last], samples[..size_of(interval, last)], n)
  }
}

// A refresh is due before the first block, and before every one whose number the interval divides.
pub proof fn refreshes_are_regular(interval: Interval, n: Int) {
  require n >= 0
  decreases n

  claim blocks_left(interval, n) == if n % interval == 0 { 0 } else { interval - n % interval }

  if n > 0 { refreshes_are_regular(interval, n - 1) }
}
