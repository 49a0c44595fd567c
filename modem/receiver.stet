// The receiving end of a link.
part proofs/in_step

import system
import ./block
import ./burst
import ./channel
import ./checksum
import ./delivery
import ./framing { Entry, Event, Report, reports_of }
import ./gaps { GapWatch }
import ./grid { Rate }
import ./no_link { NoLinkTimer, round_size }
import ./sender { Sender }
import ./signal { Sample, max_echo_delay }
import ./training { Line }
import ./unpacking { Unpacker, passes_on }
import ./viterbi

// Listens for the start of one Sender's stream, trains on its burst, and then decodes its blocks.
pub type Receiver {
  pub readonly rate: Rate,
  pub readonly line: Line?,  // It's none until the burst has been heard.
  pending: List<Sample>,
  timer: NoLinkTimer = NoLinkTimer(),
  watch: GapWatch = gaps.calm,
  internal readonly unpacker: Unpacker,

  // For proofs: every sample that it has been given.
  internal readonly heard: ProofOnly<List<Sample>> = proof_only([]),
}
  // However long it listens, it keeps less than one burst of what it has heard.
  claim @pending.size < burst.heard_size

  claim @unpacker.rate == @rate and @timer.heard_this_round == @heard.size % round_size
  claim if @line is none { @unpacker.blocks == [] }
  claim is_counting(@watch, @unpacker)
  claim if training.knows_a_clean_wire() {
    is_in_step(@rate, @heard, @line, @pending, @unpacker.blocks)
  }

  // Only a whole round brings a `:no_link`, and a burst that comes first and unchanged is sooner.
  claim @timer.warnings.size <= @heard.size / round_size
  claim if training.knows_a_clean_wire() and burst.is_start_of(@heard) { @timer.warnings == [] }

// All that `push` has returned so far.
internal spec fn Receiver.reported(self) -> [Report] { @timer.warnings + @unpacker.reported() }

// `rate` has to be the sender's. A message is held until its end arrives, so if you don't trust the
// sender, set `max_message_size`.
pub fn Receiver.new(rate: Rate, max_message_size: Size = system.default_decode_limit) -> Receiver {
  claim result.rate == rate and result.unpacker.max_message_size == max_message_size
  claim result.heard == [] and result.reported() == []

  Receiver { rate, line: none, pending: [], unpacker: Unpacker(rate, max_message_size) }
}

// Takes the next samples from the wire, in pieces of any size, and returns what came of them. It's
// inline for the sake of small pieces, most of which finish no block.
pub inline fn Receiver.push(edit self, samples: [Sample]) -> List<Event> {
  claim @heard == old @heard + samples
  claim @reported() == (old self).reported() + reports_of(result)
  claim @rate == old @rate and @unpacker.max_message_size == old @unpacker.max_message_size

  // Without a line, it reports one `:no_link` for each multiple of 2,048 samples, and nothing else.
  claim if @line is none {
    result.size == @heard.size / 2048 - old @heard.size / 2048
      and every event in result { event is :no_link }
  }

  // So it never hears that many in a row without saying so.
  claim if @line is none and samples.size >= 2048 { result.has(:no_link) }

  // It takes a round at a time even once it has a line, so that a large push isn't copied whole.
  var events = List<Event>(), at: Size = 0
  while at < samples.size {
    piece = samples[at..].first_items(@timer.room())
    @push_piece(piece, edit events)
    at += piece.size
  }

  events
}

fn Receiver.push_piece(edit self, piece: [Sample], edit events: List<Event>) {
  proved require 1 <= piece.size <= @timer.room()
  claim @heard == old @heard + piece
  claim framing.grow_alike((old self).reported(), @reported(), old events, events)
  claim @rate == old @rate and @unpacker.max_message_size == old @unpacker.max_message_size
  claim if @line is none {
    old @line is none
      and events == old events + if @timer.heard_this_round == 0 { [Event.no_link] } else { [] }
  }

  @heard = proof_only(@heard + piece)
  @pending.extend(piece)
  if @line is none { @line = listen(edit @pending) }

  spec is_clean = training.knows_a_clean_wire() and burst.is_start_of(@heard)
  spec (waiting, blocks) = (@pending, @unpacker.blocks)

  if @line is some(line) and @pending.size >= block.size {
    decode(@rate, line, edit @pending, edit @watch, edit @unpacker, edit events)
    prove if is_clean { is_trained(@rate, @heard, @line, @pending, @unpacker.blocks) } by {
      decoding_more(@rate, @heard, line, waiting, blocks, @unpacker.blocks)
    }
  }

  @timer.advance(piece.size, has_line: @line is not none, edit events)
}

// Looks for the burst, and drops the samples that are no longer needed either way.
fn listen(edit pending: List<Sample>) -> Line? {
  // Until it finds one, it keeps every sample that could be part of a burst that's still arriving.
  claim if result is none { pending == (old pending).last_items(burst.heard_size - 1) }
  claim if old pending.size < burst.heard_size { result is none and pending == old pending }
  claim if training.knows_a_clean_wire() and burst.is_start_of(old pending) {
    result?.channel == channel.clean and pending == (old pending)[burst.heard_size..]
  }

  found = training.find(pending, :receiving) else {
    pending.remove_range(0, max(pending.size - (burst.heard_size - 1), 0))
    return none
  }

  pending.remove_range(0, found.start() + burst.heard_size)
  found.estimate.line(tail: [])
}

// Decodes every whole block, and drops its samples. Each is taken with the silence before it and
// not the one after, so that a message arrives as soon as its last symbol does.
fn decode(
  rate: Rate,
  line: Line,
  edit pending: List<Sample>,
  edit watch: GapWatch,
  edit unpacker: Unpacker,
  edit events: List<Event>,
) {
  proved require unpacker.rate == rate, is_counting(watch, unpacker)
  claim is_counting(watch, unpacker)
  claim pending.size < block.size
  claim pending == (old pending)[old pending.size / block.size * block.size..]
  claim unpacker.rate == rate
  claim passes_on(old unpacker, unpacker, old events, events)
  claim if line.channel == channel.clean {
    adds_blocks(
      rate,
      old pending,
      old pending.size / block.size,
      old unpacker.blocks,
      unpacker.blocks,
    )
  }

  count = pending.size / block.size
  for n in 0..count {
    invariant is_counting(watch, unpacker)
    invariant if line.channel == channel.clean {
      adds_blocks(rate, pending, n, old unpacker.blocks, unpacker.blocks)
    }

    symbols = pending[n * block.size + max_echo_delay..(n + 1) * block.size]
    bytes = viterbi.decode(rate, line.channel, symbols)
    unpacker.take_block(bytes, is_admitted: watch.admits(unpacker.offset_of(bytes)), edit events)
  }

  pending.remove_range(0, count * block.size)
}

// Whatever a Sender and a Receiver have been through, if all that the one has heard is the start of
// what the other has sent, it has reported the start of the messages and nothing else. Once all
// is sent and heard, it has reported them all.
pub proof fn a_clean_wire_returns_every_message(near: Sender, far: Receiver) {
  require training.knows_a_clean_wire()
  require far.rate == near.rate, far.heard.is_prefix_of(near.sent)
  require framing.all_fit(near.packer.messages, far.unpacker.max_message_size)

  claim far.reported().is_prefix_of(framing.delivered(near.packer.messages))
  claim if near.is_idle() and far.heard.size == near.sent.size {
    far.reported() == framing.delivered(near.packer.messages)
  }

  if far.heard.size >= burst.heard_size {
    all_are_taken(near, far.heard, far.unpacker.blocks, far.unpacker.blocks.size)
  }

  delivery.blocks_read_back(near.packer, far.unpacker)
}
