// Packs messages into blocks, and puts them back together. A block holds fragments of messages,
// then zeros, and a checksum in its last four bytes. A fragment is:
//
//   1 byte    0x80, plus 1 if it starts a message, plus 2 if it ends one
//   1 byte    its size
//   the rest  that much of the message
part proofs/format, proofs/order, proofs/stream, proofs/loss

import ./block
import ./checksum { body_size, is_intact }
import ./gaps { Offset }
import ./grid { Rate }
import ./queue { Queue }

const fragment_mark: u8 = 0x80
const starts_message: u8 = 1
const ends_message: u8 = 2
const header_size = 2

pub type Event =
  | message(List<u8>)
  // A block didn't survive the wire. Any message that had a part in it is lost.
  | damaged
  // A message was longer than the receiver's `max_message_size`, and is dropped.
  | too_long
  // The receiver has heard another 2,048 samples, and still hasn't found a burst or refresh to
  // join.
  | no_link

pub type Packer {
  pub readonly rate: Rate,
  queue: Queue,
  packed_size: Size,  // How much of the first message has been packed.
  pub readonly block_number: u32,

  // For proofs: every message that it has been given, in the order that they go out, and every
  // block that it has returned.
  pub readonly messages: ProofOnly<List<List<u8>>> = proof_only([]),
  pub readonly blocks: ProofOnly<List<Entry>> = proof_only([]),
  pub readonly history: ProofOnly<History> = proof_only(History {}),
} where packed_size <= (queue.first()?.size else 0)
  claim @queue.size() <= @messages.size
    and @queue.items() == @messages[@messages.size - @queue.size()..]
  claim @block_number == u32.wrap(@blocks.size) and @block_number == next_number(@blocks)
  claim every n in 0..@blocks.size {
    @blocks[n] is :block(rate, bytes)
      and block.is_padded(rate, bytes)
      and is_intact(rate, bytes, u32.wrap(n))
  }

  // No message is dropped or repeated. An ordinary one never goes out before an urgent one that was
  // queued earlier, and two of the same kind never swap.
  claim @history.sends_each_once(@messages) and @history.is_fair()

  // Of the messages that haven't begun to go out, the urgent ones are all ahead of the others.
  claim every at in @begun()..@messages.size { @history.is_urgent(at) == (at < @urgent_end()) }
  claim every at in @urgent_end()..@messages.size { not @history.is_urgent(at) }

  // Its blocks read back as the messages that have left the queue: exactly, once and in order.
  claim every limit: Size {
    if all_fit(@messages, limit) {
      read_blocks(limit, @blocks)
        == progress(@messages, @messages.size - @queue.size(), @packed_size)
    }
  }

// How many of its messages have been packed, in whole or in part.
pub spec fn Packer.begun(self) -> Int { @messages.size - @queue.size() + Int(@packed_size > 0) }

// Where the queue's ordinary messages start, among all that it has been given.
spec fn Packer.urgent_end(self) -> Int { @messages.size - @queue.ordinary.size }

pub fn Packer.new(rate: Rate) -> Packer {
  claim result.rate == rate and result.messages == [] and result.blocks == []

  Packer { rate, queue: Queue(), packed_size: 0, block_number: 0 }
}

pub fn Packer.add(edit self, message: [u8]) {
  claim @messages == old @messages + [message] and @blocks == old @blocks and @rate == old @rate
  claim @history.given == old @history.given + [Given { bytes: message, is_urgent: false }]

  @queue.add(message)
  @history = proof_only(@history.adding(Given { bytes: message, is_urgent: false }, @messages.size))
  @messages = proof_only(@messages + [message])
}

// Adds a message ahead of every ordinary one that hasn't begun to be packed.
pub fn Packer.add_urgent(edit self, message: [u8]) {
  claim @history.given == old @history.given + [Given { bytes: message, is_urgent: true }]
  claim @blocks == old @blocks and @rate == old @rate

  // The messages that have begun to go out stay as they were.
  claim @begun() == (old self).begun() and @messages[..@begun()] == (old @messages)[..@begun()]

  @queue.add_urgent(message, is_first_half_sent: @packed_size > 0)
  spec at = @messages.size - @queue.ordinary.size
  @history = proof_only(@history.adding(Given { bytes: message, is_urgent: true }, at))
  @messages = proof_only(@messages[..at] + [message] + @messages[at..])
}

// The next block is packed at this rate. A message that's half packed carries on.
pub fn Packer.set_rate(edit self, rate: Rate) {
  claim identical(self, Packer { ..old self, rate })

  @rate = rate
}

pub fn Packer.is_empty(self) -> Bool { @queue.is_empty() }

// Returns the next block, which holds as much of the queue as fits, and may hold nothing.
pub fn Packer.next_block(edit self) -> block.Bytes {
  claim @blocks == old @blocks + [Entry.block(@rate, result)]
  claim @messages == old @messages and @history == old @history and @rate == old @rate

  claim is_intact(@rate, result, old @block_number)

  // The first message in the queue always gets further.
  claim (old self).is_empty()
    or @queue.size() < old @queue.size()
    or @packed_size > old @packed_size

  // Unless a message is half packed, the next one starts in this block, and it's an urgent one if
  // any are waiting.
  spec next = (old self).begun()
  claim if old @packed_size == 0 and next < @messages.size {
    @begun() > next
      and (@history.is_urgent(next)
        or every at in next..@messages.size { not @history.is_urgent(at) })
  }

  spec done = @messages.size - @queue.size()
  var bytes = fill_body(@rate, edit @queue, edit @packed_size)
  checksum.add(@rate, edit bytes, @block_number)
  prove every limit: Size {
    if all_fit(@messages, limit) {
      read_blocks(limit, @blocks + [Entry.block(@rate, bytes)])
        == progress(@messages, @messages.size - @queue.size(), @packed_size)
    }
  } by {
    one_more_block(@rate, limit, @messages, done, old @packed_size, @blocks, bytes)
  }

  @block_number +%= 1
  @blocks = proof_only(@blocks + [Entry.block(@rate, bytes)])
  bytes
}

fn fill_body(rate: Rate, edit queue: Queue, edit packed_size: Size) -> block.Bytes {
  require packed_size <= (queue.first()?.size else 0)

  spec plan = packing((old queue).items(), old packed_size, body_size(rate))
  claim result[..body_size(rate)] == plan.body and block.is_padded(rate, result)
  claim queue.items() == (old queue).items()[plan.finished..] and packed_size == plan.packed_size
  claim packed_size <= (queue.first()?.size else 0)
  claim queue.ordinary.size == min((old queue).ordinary.size, queue.size())

  var bytes = [u8(0); 224], at: Size = 0
  end = body_size(rate)
  while at + header_size < end and queue.first() is some(message) {
    invariant packed_size <= (queue.first()?.size else 0)
    invariant queue.ordinary.size == min((old queue).ordinary.size, queue.size())

    spec finished = (old queue).size() - queue.size()

    invariant at <= end and finished >= 0 and queue.items() == (old queue).items()[finished..]

    spec rest = packing(queue.items(), packed_size, end - at)

    invariant plan.body == bytes[..at] + rest.body
    invariant plan.finished == finished + rest.finished and plan.packed_size == rest.packed_size
    invariant every k in at..224 { bytes[k] == 0 }
    decreases end - at

    fragment = message[packed_size..].first_items(end - at - header_size)
    is_last = packed_size + fragment.size == message.size
    bytes[at] = fragment_mark
    if packed_size == 0 { bytes[at] |= starts_message }
    if is_last { bytes[at] |= ends_message }
    bytes[at + 1] = u8(fragment.size)
    bytes[at + header_size..][..fragment.size].copy_from(fragment)
    at += header_size + fragment.size

    packed_size = if is_last { 0 } else { packed_size + fragment.size }
    if is_last { queue.drop_first() }
  }

  bytes
}

pub type Unpacker {
  pub readonly rate: Rate,
  pub readonly max_message_size: Size,
  partial: List<u8>?,  // It's none between messages, and while the rest of a lost one goes by.
  pub readonly block_number: u32,

  // For proofs: every block that it has read or refused, and every skip.
  pub readonly blocks: ProofOnly<List<Entry>> = proof_only([]),
}
  // Even a message that never ends isn't held past the limit.
  claim if @partial is some(held) { held.size <= @max_message_size }

  // It never reads a block whose checksum is wrong.
  claim @block_number == next_number(@blocks) and all_pass(@blocks)

  claim @partial == read_blocks(@max_message_size, @blocks).partial

pub fn Unpacker.new(rate: Rate, max_message_size: Size) -> Unpacker {
  claim result.rate == rate and result.max_message_size == max_message_size and result.blocks == []

  Unpacker { rate, max_message_size, partial: none, block_number: 0 }
}

// All that has come of its blocks so far.
pub spec fn Unpacker.reported(self) -> [Report] { read_blocks(@max_message_size, @blocks).reports }

// The Unpacker has kept its limit, and all that it has reported since has been added to the events.
pub spec fn passes_on(
  before: Unpacker,
  after: Unpacker,
  earlier: [Event],
  events: [Event],
) -> Bool {
  after.max_message_size == before.max_message_size
    and grow_alike(before.reported(), after.reported(), earlier, events)
}

// The next block is read at this rate. An unfinished message carries on.
pub fn Unpacker.set_rate(edit self, rate: Rate) {
  claim identical(self, Unpacker { ..old self, rate })

  @rate = rate
}

// Goes on from the block with this number, and reports that something was missed on the way.
pub fn Unpacker.skip_to(edit self, block_number: u32, edit events: List<Event>) {
  claim events == old events + [Event.damaged] and @partial is none
  claim @blocks == old @blocks + [Entry.skip(block_number)] and @block_number == block_number
  claim @rate == old @rate and @max_message_size == old @max_message_size
  claim @reported() == (old self).reported() + [Report.damaged]

  @block_number = block_number
  @partial = none
  events.push(:damaged)
  @blocks = proof_only(@blocks + [Entry.skip(block_number)])
}

// Returns how many blocks after the next one these bytes would pass their checksum.
pub fn Unpacker.offset_of(self, bytes: block.Bytes) -> Offset {
  claim (result == 0) == is_intact(@rate, bytes, @block_number)

  // Running the checksum backward is slow, and most blocks are the one that's expected.
  if is_intact(@rate, bytes, @block_number) { return 0 }
  checksum.number_of(@rate, bytes) -% @block_number
}

// Reads the next block if the receiver has admitted it, and otherwise refuses it. Every block of
// both receivers comes this way, and is admitted by a GapWatch that was given its `offset_of`.
pub fn Unpacker.take_block(
  edit self,
  bytes: block.Bytes,
  is_admitted: Bool,
  edit events: List<Event>,
) {
  // The checksum isn't checked again, so each caller has to prove that it admits no wrong one.
  proved require if is_admitted { is_intact(@rate, bytes, @block_number) }

  // Nothing is delivered from a block that's refused or whose checksum is wrong, or kept from
  // before it.
  claim if not is_admitted or not is_intact(@rate, bytes, old @block_number) {
    events == old events + [Event.damaged] and @partial is none
  }

  spec entry = if is_admitted { Entry.block(old @rate, bytes) } else { Entry.refused }
  claim @blocks == old @blocks + [entry] and @block_number == old @block_number +% 1
  claim @rate == old @rate and passes_on(old self, self, old events, events)

  is_sound = is_admitted
    and add_fragments(bytes[..body_size(@rate)], @max_message_size, edit @partial, edit events)
  if not is_sound {
    @partial = none
    events.push(:damaged)
  }

  @block_number +%= 1
  @blocks = proof_only(@blocks + [entry])
}

// Returns false if it comes to something that a Packer wouldn't have written.
fn add_fragments(
  body: [u8],
  limit: Size,
  edit partial: List<u8>?,
  edit events: List<Event>,
) -> Bool {
  proved require (partial?.size else 0) <= limit
  claim (partial?.size else 0) <= limit

  spec outcome = read_body(body, limit, old partial)
  claim reports_of(old events) + outcome.reports
    == reports_of(events) + if result { [] } else { [Report.damaged] }
  claim outcome.partial == if result { partial } else { none }

  var at: Size = 0
  while at + header_size <= body.size and body[at] != 0 {
    invariant at <= body.size and (partial?.size else 0) <= limit

    spec rest = read_body(body[at..], limit, partial)

    invariant reports_of(old events) + outcome.reports == reports_of(events) + rest.reports
    invariant outcome.partial == rest.partial
    decreases body.size - at

    flags = body[at]
    if flags & ~(starts_message | ends_message) != fragment_mark { return false }
    start = at + header_size
    fragment = body.slice(start, start + body[at + 1]) else return false
    at = start + fragment.size

    if flags & starts_message != 0 {
      if partial is not none { return false }
      partial = List<u8>()
    }

    var message = partial.take() else continue
    if message.size + fragment.size > limit {
      events.push(:too_long)
      continue
    }

    message.extend(fragment)
    if flags & ends_message != 0 { events.push(:message(message)) } else { partial = message }
  }

  true
}

// An Unpacker that's given a Packer's blocks reports the start of its messages and nothing else,
// and all of them once it has caught up.
pub proof fn blocks_read_back(packer: Packer, unpacker: Unpacker) {
  require all_fit(packer.messages, unpacker.max_message_size)
  require unpacker.blocks.is_prefix_of(packer.blocks)

  claim unpacker.reported().is_prefix_of(delivered(packer.messages))
  claim if packer.is_empty() and unpacker.blocks.size == packer.blocks.size {
    unpacker.reported() == delivered(packer.messages)
  }

  reports_only_grow(unpacker.max_message_size, packer.blocks, unpacker.blocks.size)
}

// Say that blocks are lost, damaged or made of noise, and that the Unpacker is told to skip to any
// numbers. What's delivered is still the messages that were sent, up to some point, and there's a
// `:damaged` in the place of any that are missing.
pub proof fn losses_are_reported(packer: Packer, unpacker: Unpacker, reach: [Int]) {
  require all_fit(packer.messages, unpacker.max_message_size)
  require is_what_survived(packer.blocks, unpacker.blocks, reach)

  spec all = delivered(packer.messages)
  claim any count in 0..=all.size { accounts_for(unpacker.reported(), all[..count]) }

  // An Unpacker that missed nothing would have reported the start of the messages.
  spec (limit, gone) = (unpacker.max_message_size, reach[unpacker.blocks.size])
  reports_only_grow(limit, packer.blocks, gone)
  survivors_keep_up(limit, packer.blocks, unpacker.blocks, reach)
}

// Any block that's refused, and any skip, is reported, even if no message was lost.
pub proof fn damage_is_reported(unpacker: Unpacker, at: Int) {
  require 0 <= at < unpacker.blocks.size, unpacker.blocks[at] is not :block(_, _)

  claim unpacker.reported().has(:damaged)

  reports_only_grow(unpacker.max_message_size, unpacker.blocks, at + 1)
}
