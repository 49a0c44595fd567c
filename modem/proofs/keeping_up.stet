// Why a FollowingReceiver keeps its place in a clean stream, however that's cut into pieces.
part of following

// All that was heard is the start of this stream, unchanged.
spec fn is_clean(stream: Stream, heard: [Sample]) -> Bool {
  refresh.knows_training()
    and refreshing.is_stream(stream.interval, stream.blocks, stream.samples)
    and heard.is_prefix_of(stream.samples)
}

// `recent` is the end of what was heard, after silence if that's too short.
spec fn is_end_of(recent: [Sample], heard: [Sample]) -> Bool {
  every at in 0..recent.size {
    recent[at] == (heard.get(heard.size - recent.size + at) else signal.silence)
  }
}

// Where block n's last symbol ends.
spec fn end_of(stream: Stream, n: Int) -> Int {
  refreshing.size_of(stream.interval, n + 1) - max_echo_delay
}

// Block n has a refresh, and it isn't whole once `count` samples have been heard.
spec fn awaits_refresh(stream: Stream, n: Int, count: Int) -> Bool {
  refreshing.blocks_left(stream.interval, n) == 0
    and count < refreshing.size_of(stream.interval, n) + refresh.heard_size
}

// It has read every block and taken every refresh that ends within the first `count` samples.
spec fn is_in_step(
  stream: Stream,
  count: Int,
  pause: Int,
  place: Place?,
  unpacker: Unpacker,
) -> Bool {
  n = unpacker.blocks.size
  since = count - (refreshing.size_of(stream.interval, n) - max_echo_delay)
  wait = end_of(stream, n) - count
  if not unpacker.blocks.is_prefix_of(stream.blocks) or since < 0 or wait <= 0 { return false }
  if unpacker.block_number != u32.wrap(n) { return false }
  if n == 0 and awaits_refresh(stream, n, count) { return place is none and pause == 0 }

  place is some(known)
    and is_exact(known, stream, unpacker.blocks, wait)
    and if awaits_refresh(stream, n, count) {
      pause == max(search_pause - since, 0)
    } else {
      pause >= wait and (n == stream.blocks.size or unpacker.rate == rate_of(stream.blocks[n]))
    }
}

spec fn is_exact(place: Place, stream: Stream, blocks: [Entry], wait: Int) -> Bool {
  left = refreshing.blocks_left(stream.interval, blocks.size)
  place.tunings.trust_a_clean_wire(wait)
    and place.tunings.latest == place.tunings.trusted
    and place.interval == stream.interval
    and place.blocks_until_refresh == if left == 0 { stream.interval } else { left }
    and place.digest == refreshing.digest_of(blocks)
}

// A search of the last `size` samples has found block n's refresh if that ended in the piece from
// `from` to `to`, and otherwise nothing.
spec fn is_what_is_due(
  latest: Found?,
  stream: Stream,
  n: Int,
  from: Int,
  to: Int,
  size: Int,
) -> Bool {
  if not awaits_refresh(stream, n, from) or awaits_refresh(stream, n, to) { return latest is none }

  latest is some(found)
    and 0 <= n < stream.blocks.size
    and found.header
      == refreshing.header_of(stream.interval, stream.blocks[..n], rate_of(stream.blocks[n]))
    and found.line.channel == channel.clean
    and to - size + found.end == refreshing.size_of(stream.interval, n) + refresh.heard_size
}

// What's searched before block n is silence and then its refresh.
proof fn the_search_is_clean(stream: Stream, heard: [Sample], searched: [Sample], n: Int) {
  require is_clean(stream, heard), is_end_of(searched, heard)
  require 0 <= n < stream.blocks.size, refreshing.blocks_left(stream.interval, n) == 0

  spec first = refreshing.size_of(stream.interval, n) - (heard.size - searched.size)

  require first >= 0, n == 0 or first <= burst.probe_start + max_echo_delay

  spec header = refreshing.header_of(stream.interval, stream.blocks[..n], rate_of(stream.blocks[n]))
  claim refresh.leads_up_to(searched, first, header)

  // The refresh goes out with block n, and the silence ends the block before that.
  refreshing.holds_block(stream.interval, stream.blocks, stream.samples, n)
  if n > 0 {
    refreshing.holds_block(stream.interval, stream.blocks, stream.samples, n - 1)
  }
}

// The samples that end with block n's last symbol hold that block.
proof fn the_block_is_clean(stream: Stream, heard: [Sample], recent: [Sample], n: Int) {
  require is_clean(stream, heard), is_end_of(recent, heard), recent.size >= kept_size
  require 0 <= n <= stream.blocks.size, heard.size == end_of(stream, n)

  claim is_whole(stream, recent, n)

  refreshing.holds_block(stream.interval, stream.blocks, stream.samples, n)
  if n + 1 < stream.blocks.size {
    refreshing.holds_block(stream.interval, stream.blocks, stream.samples, n + 1)
  }
}

// `recent` ends with block n, and the block after that has the same rate or a refresh.
spec fn is_whole(stream: Stream, recent: [Sample], n: Int) -> Bool {
  stream.blocks.get(n) is some(:block(rate, bytes))
    and tunings.ends_with_block(recent, rate, bytes)
    and checksum.is_intact(rate, bytes, u32.wrap(n))
    and (n + 1 == stream.blocks.size
      or refreshing.blocks_left(stream.interval, n + 1) == 0
      or rate_of(stream.blocks[n + 1]) == rate)
}
