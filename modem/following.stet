// The receiving end of a link that mends itself.
part proofs/keeping_up

import system
import ./block
import ./burst
import ./channel
import ./checksum
import ./delivery
import ./framing { Entry, Event, Report, reports_of }
import ./grid { Rate }
import ./no_link { NoLinkTimer, round_size }
import ./refresh { Found, Interval }
import ./refreshing { RefreshingSender, Stream, rate_of }
import ./signal { Sample, max_echo_delay }
import ./training { Line }
import ./tunings { Tuning, Tunings }
import ./unpacking { Unpacker, passes_on }

// Between calls it keeps all but the last sample of a refresh, which is more than a block.
const kept_size = refresh.heard_size - 1

// Samples are taken in by pieces, too short to hold the ends of both a refresh and its first block.
const max_piece_size = block.data_symbols

// No refresh can end this soon after another, or after a block that passed its checksum. So while
// blocks are passing, refreshes are only looked for around the place where one is due.
const search_pause = refresh.heard_size - block.size

// Joins a RefreshingSender's stream at any refresh, and decodes the blocks that follow.
pub type FollowingReceiver {
  // These are from the latest refresh that it took, and are none until it has taken one.
  pub readonly rate: Rate? = none,
  pub readonly line: Line? = none,

  recent: List<Sample>,  // Before its first call, the wire was silent.
  timer: NoLinkTimer = NoLinkTimer(),
  pause: Size = 0,  // How many samples are to go by before it looks for a refresh again.
  place: Place? = none,
  internal readonly unpacker: Unpacker,

  // For proofs: every sample that it has been given.
  internal readonly heard: ProofOnly<List<Sample>> = proof_only([]),
}
  // However long it runs, and whatever the interval, it keeps less than one refresh.
  claim @recent.size == kept_size

  claim if @place is some(place) { place.tunings.are_waiting(1, refresh.size + block.size) }
  claim (@place is none) == (@line is none) and @timer.heard_this_round == @heard.size % round_size
  claim if @line is none { @unpacker.blocks == [] }

  claim is_end_of(@recent, @heard)
  claim every stream: Stream {
    if is_clean(stream, @heard) {
      is_in_step(stream, @heard.size, @pause, @place, @unpacker) and @timer.warnings == []
    }
  }

// All that `push` has returned so far.
internal spec fn FollowingReceiver.reported(self) -> [Report] {
  @timer.warnings + @unpacker.reported()
}

// Where it is in the stream.
data Place {
  tunings: Tunings,
  interval: Interval,
  blocks_until_refresh: Interval,
  digest: u32?,  // It's none if a block has failed since the latest refresh.
}

// A message is held until its end arrives, so if you don't trust the sender, set
// `max_message_size`.
pub fn FollowingReceiver.new(
  max_message_size: Size = system.default_decode_limit,
) -> FollowingReceiver {
  claim result.unpacker.max_message_size == max_message_size
  claim result.heard == [] and result.reported() == []

  recent = List.filled(kept_size, signal.silence)

  // Each refresh sets the Unpacker's rate, so this one is never used.
  FollowingReceiver { recent, unpacker: Unpacker(:qam8, max_message_size) }
}

// Takes the next samples from the wire, in pieces of any size, and returns what came of them.
pub fn FollowingReceiver.push(edit self, samples: [Sample]) -> List<Event> {
  claim @heard == old @heard + samples
  claim @reported() == (old self).reported() + reports_of(result)
  claim @unpacker.max_message_size == old @unpacker.max_message_size

  // Without a line, it reports one `:no_link` for each multiple of 2,048 samples, and nothing else.
  claim if @line is none {
    result.size == @heard.size / 2048 - old @heard.size / 2048
      and every event in result { event is :no_link }
  }

  var events = List<Event>(), at: Size = 0
  while at < samples.size {
    piece = samples[at..].first_items(min(@room(), max_piece_size))
    @push_piece(piece, edit events)
    at += piece.size
  }

  events
}

// A piece stops where a block or a round ends, so the caller's cuts don't change the events.
fn FollowingReceiver.room(self) -> Int { @place?.tunings.wait() else @timer.room() }

fn FollowingReceiver.push_piece(edit self, piece: [Sample], edit events: List<Event>) {
  proved require 1 <= piece.size <= min(@room(), max_piece_size)
  claim @heard == old @heard + piece
  claim framing.grow_alike((old self).reported(), @reported(), old events, events)
  claim @unpacker.max_message_size == old @unpacker.max_message_size
  claim if @line is none {
    old @line is none
      and events == old events + if @timer.heard_this_round == 0 { [Event.no_link] } else { [] }
  }

  @heard = proof_only(@heard + piece)
  @recent.extend(piece)
  if edit @place is some(place) { place.tunings.add_wait(-piece.size) }

  paused = min(@pause, piece.size)
  @pause -= paused
  searched = @recent[paused..]
  spec n = @unpacker.blocks.size
  prove is_end_of(@recent, @heard) and is_end_of(searched, @heard)
  prove every stream: Stream {
    if is_clean(stream, @heard) {
      is_in_step(stream, old @heard.size, old @pause, old @place, @unpacker)
        and @timer.warnings == []
    }
  }

  latest = refresh.find(searched)
  prove every stream: Stream {
    if is_clean(stream, @heard) {
      is_what_is_due(latest, stream, n, old @heard.size, @heard.size, searched.size)
    }
  } by {
    if paused < piece.size { the_search_is_clean(stream, @heard, searched, n) }
  }

  if latest is some(found) {
    since = searched.size - found.end
    @place = follow(@place, found, since, edit @unpacker, edit events)
    (@rate, @line, @pause) = (found.header.rate, found.line, search_pause - since)

    // Proving this for each branch by itself takes seconds, and for all at once over a minute.
    prove every stream: Stream {
      if is_clean(stream, @heard) { is_in_step(stream, @heard.size, @pause, @place, @unpacker) }
    }
  } else if edit @place is some(place) {
    prove every stream: Stream {
      if is_clean(stream, @heard) and place.tunings.wait() == 0 { is_whole(stream, @recent, n) }
    } by {
      the_block_is_clean(stream, @heard, @recent, n)
    }

    if place.tunings.wait() == 0 and place.read_block(@recent, edit @unpacker, edit events) {
      @pause = search_pause
    }

    prove every stream: Stream {
      if is_clean(stream, @heard) { is_in_step(stream, @heard.size, @pause, place, @unpacker) }
    }
  }

  @timer.advance(piece.size, has_line: @line is not none, edit events)
  @recent.remove_range(0, piece.size)
}

// Takes a refresh that ended `since` samples ago, and returns the place that it gives.
fn follow(
  before: Place?,
  found: Found,
  since: Size,
  edit unpacker: Unpacker,
  edit events: List<Event>,
) -> Place {
  proved require since < block.size
  proved require if before is some(place) {
    place.tunings.are_waiting(0, refresh.size + block.size)
  }

  claim result.tunings.are_waiting(1, refresh.size + block.size)
  claim passes_on(old unpacker, unpacker, old events, events)

  header = found.header
  unpacker.set_rate(header.rate)
  is_next = comes_next(header, before, unpacker.block_number)
  if not is_next { unpacker.skip_to(header.block_number, edit events) }

  latest = Tuning { channel: found.line.channel, wait: block.size - since }
  Place {
    tunings: Tunings(latest, trusted: if is_next { before?.tunings.trusted } else { none }),
    interval: header.interval,
    blocks_until_refresh: header.interval,
    digest: header.digest,
  }
}

// Whether a refresh carries on from the blocks that were heard, with none missed in between.
fn comes_next(header: refresh.Header, before: Place?, block_number: u32) -> Bool {
  if header.block_number != block_number { return false }
  place = before else return header.digest == 0
  header.interval == place.interval and (place.digest is none or place.digest == header.digest)
}

// Decodes the block that has just ended, and moves on to the next. Returns whether it passed.
fn Place.read_block(
  edit self,
  recent: [Sample],
  edit unpacker: Unpacker,
  edit events: List<Event>,
) -> Bool {
  proved require @tunings.are_waiting(0, 0), recent.size >= kept_size
  claim @tunings.are_waiting(1, refresh.size + block.size)
  claim passes_on(old unpacker, unpacker, old events, events)

  // A block that's heard unchanged passes, if it's the one that's expected.
  spec rate = old unpacker.rate
  claim every sent: block.Bytes {
    if (old @tunings).trust_a_clean_wire(0)
        and tunings.ends_with_block(recent, rate, sent)
        and checksum.is_intact(rate, sent, old unpacker.block_number) {
      result
        and @tunings.trust_a_clean_wire(@tunings.trusted.wait)
        and unpacker.blocks == old unpacker.blocks + [Entry.block(rate, sent)]
        and @digest == (old @digest).map(digest => refresh.add_to_digest(digest, rate, sent))
    }
  }

  (bytes, is_admitted) = @tunings.decode(recent, unpacker)
  unpacker.take_block(bytes, is_admitted, edit events)
  @digest = if is_admitted {
    @digest.map(digest => refresh.add_to_digest(digest, unpacker.rate, bytes))
  } else {
    none
  }

  @move_to_next_block()
  is_admitted
}

// A refresh that's due is stepped over, so the blocks after it are read even if it's damaged.
fn Place.move_to_next_block(edit self) {
  proved require @tunings.are_waiting(-max_echo_delay, 0)

  @tunings.add_wait(block.size)
  if @blocks_until_refresh > 1 {
    @blocks_until_refresh -= 1
  } else {
    @tunings.add_wait(refresh.size)
    @blocks_until_refresh = @interval
  }
}

// Whatever the two ends have been through, if all that the one has heard is the start of what the
// other has sent, it has reported the start of the messages and nothing else. Once all is sent and
// heard, it has reported them all.
pub proof fn a_clean_wire_returns_every_message(near: RefreshingSender, far: FollowingReceiver) {
  require refresh.knows_training(), far.heard.is_prefix_of(near.sent)
  require framing.all_fit(near.packer.messages, far.unpacker.max_message_size)

  claim far.reported().is_prefix_of(framing.delivered(near.packer.messages))
  claim if near.is_idle() and far.heard.size == near.sent.size {
    far.reported() == framing.delivered(near.packer.messages)
  }

  delivery.blocks_read_back(near.packer, far.unpacker)
}
