// Queues messages, and packs them into blocks.
part proofs/order

import ./block
import ./checksum { body_size, is_intact }
import ./framing { Entry, ends_message, fragment_mark, header_size, starts_message }
import ./grid { Rate }
import ./queue { Queue }

pub type Packer {
  pub readonly rate: Rate,
  queue: Queue,
  packed_size: Size,  // How much of the first message has been packed.
  pub readonly block_number: u32,

  // For proofs: every message that it has been given, in the order that they go out, and every
  // block that it has returned.
  pub readonly messages: ProofOnly<List<List<u8>>> = proof_only([]),
  pub readonly blocks: ProofOnly<List<Entry>> = proof_only([]),
  pub readonly history: ProofOnly<History> = proof_only(History {}),
} where packed_size <= (queue.first()?.size else 0)
  claim @queue.size() <= @messages.size
    and @queue.items() == @messages[@messages.size - @queue.size()..]
  claim @block_number == u32.wrap(@blocks.size) and @block_number == framing.next_number(@blocks)
  claim every n in 0..@blocks.size {
    @blocks[n] is :block(rate, bytes)
      and block.is_padded(rate, bytes)
      and is_intact(rate, bytes, u32.wrap(n))
  }

  // No message is dropped or repeated. An ordinary one never goes out before an urgent one that was
  // queued earlier, and two of the same kind never swap.
  claim @history.sends_each_once(@messages) and @history.is_fair()

  // Of the messages that haven't begun to go out, the urgent ones are all ahead of the others.
  claim every at in @begun()..@messages.size { @history.is_urgent(at) == (at < @urgent_end()) }
  claim every at in @urgent_end()..@messages.size { not @history.is_urgent(at) }

  // Its blocks read back as the messages that have left the queue: exactly, once and in order.
  claim every limit: Size {
    if framing.all_fit(@messages, limit) {
      framing.read_blocks(limit, @blocks)
        == framing.progress(@messages, @messages.size - @queue.size(), @packed_size)
    }
  }

// How many of its messages have been packed, in whole or in part.
pub spec fn Packer.begun(self) -> Int { @messages.size - @queue.size() + Int(@packed_size > 0) }

// Where the queue's ordinary messages start, among all that it has been given.
spec fn Packer.urgent_end(self) -> Int { @messages.size - @queue.ordinary.size }

pub fn Packer.new(rate: Rate) -> Packer {
  claim result.rate == rate and result.messages == [] and result.blocks == []

  Packer { rate, queue: Queue(), packed_size: 0, block_number: 0 }
}

pub fn Packer.add(edit self, message: [u8]) {
  claim @messages == old @messages + [message] and @blocks == old @blocks and @rate == old @rate
  claim @history.given == old @history.given + [Given { bytes: message, is_urgent: false }]

  @queue.add(message)
  @history = proof_only(@history.adding(Given { bytes: message, is_urgent: false }, @messages.size))
  @messages = proof_only(@messages + [message])
}

// Adds a message ahead of every ordinary one that hasn't begun to be packed.
pub fn Packer.add_urgent(edit self, message: [u8]) {
  claim @history.given == old @history.given + [Given { bytes: message, is_urgent: true }]
  claim @blocks == old @blocks and @rate == old @rate

  // The messages that have begun to go out stay as they were.
  claim @begun() == (old self).begun() and @messages[..@begun()] == (old @messages)[..@begun()]

  @queue.add_urgent(message, is_first_half_sent: @packed_size > 0)
  spec at = @messages.size - @queue.ordinary.size
  @history = proof_only(@history.adding(Given { bytes: message, is_urgent: true }, at))
  @messages = proof_only(@messages[..at] + [message] + @messages[at..])
}

// The next block is packed at this rate. A message that's half packed carries on.
pub fn Packer.set_rate(edit self, rate: Rate) {
  claim identical(self, Packer { ..old self, rate })

  @rate = rate
}

pub fn Packer.is_empty(self) -> Bool { @queue.is_empty() }

// Returns the next block, which holds as much of the queue as fits, and may hold nothing.
pub fn Packer.next_block(edit self) -> block.Bytes {
  claim @blocks == old @blocks + [Entry.block(@rate, result)]
  claim @messages == old @messages and @history == old @history and @rate == old @rate

  claim is_intact(@rate, result, old @block_number)

  // The first message in the queue always gets further.
  claim (old self).is_empty()
    or @queue.size() < old @queue.size()
    or @packed_size > old @packed_size

  // Unless a message is half packed, the next one starts in this block, and it's an urgent one if
  // any are waiting.
  spec next = (old self).begun()
  claim if old @packed_size == 0 and next < @messages.size {
    @begun() > next
      and (@history.is_urgent(next)
        or every at in next..@messages.size { not @history.is_urgent(at) })
  }

  spec done = @messages.size - @queue.size()
  var bytes = fill_body(@rate, edit @queue, edit @packed_size)
  checksum.add(@rate, edit bytes, @block_number)
  prove every limit: Size {
    if framing.all_fit(@messages, limit) {
      framing.read_blocks(limit, @blocks + [Entry.block(@rate, bytes)])
        == framing.progress(@messages, @messages.size - @queue.size(), @packed_size)
    }
  } by {
    framing.one_more_block(@rate, limit, @messages, done, old @packed_size, @blocks, bytes)
  }

  @block_number +%= 1
  @blocks = proof_only(@blocks + [Entry.block(@rate, bytes)])
  bytes
}

fn fill_body(rate: Rate, edit queue: Queue, edit packed_size: Size) -> block.Bytes {
  require packed_size <= (queue.first()?.size else 0)

  spec plan = framing.packing((old queue).items(), old packed_size, body_size(rate))
  claim result[..body_size(rate)] == plan.body and block.is_padded(rate, result)
  claim queue.items() == (old queue).items()[plan.finished..] and packed_size == plan.packed_size
  claim packed_size <= (queue.first()?.size else 0)
  claim queue.ordinary.size == min((old queue).ordinary.size, queue.size())

  var bytes = [u8(0); block.max_capacity], at: Size = 0
  end = body_size(rate)
  while at + header_size < end and queue.first() is some(message) {
    invariant packed_size <= (queue.first()?.size else 0)
    invariant queue.ordinary.size == min((old queue).ordinary.size, queue.size())

    spec finished = (old queue).size() - queue.size()

    invariant at <= end and finished >= 0 and queue.items() == (old queue).items()[finished..]

    spec rest = framing.packing(queue.items(), packed_size, end - at)

    invariant plan.body == bytes[..at] + rest.body
    invariant plan.finished == finished + rest.finished and plan.packed_size == rest.packed_size
    invariant every k in at..block.max_capacity { bytes[k] == 0 }
    decreases end - at

    fragment = message[packed_size..].first_items(end - at - header_size)
    is_last = packed_size + fragment.size == message.size
    bytes[at] = fragment_mark
    if packed_size == 0 { bytes[at] |= starts_message }
    if is_last { bytes[at] |= ends_message }
    bytes[at + 1] = u8(fragment.size)
    bytes[at + header_size..][..fragment.size].copy_from(fragment)
    at += header_size + fragment.size

    packed_size = if is_last { 0 } else { packed_size + fragment.size }
    if is_last { queue.drop_first() }
  }

  bytes
}
