// Puts messages back together from the blocks that a receiver has decoded.
import ./block
import ./checksum { body_size, is_intact }
import ./framing { Entry, Event, Report, ends_message, fragment_mark, header_size, starts_message }
import ./gaps { Offset }
import ./grid { Rate }

pub type Unpacker {
  pub readonly rate: Rate,
  pub readonly max_message_size: Size,
  partial: List<u8>?,  // It's none between messages, and while the rest of a lost one goes by.
  pub readonly block_number: u32,

  // For proofs: every block that it has read or refused, and every skip.
  pub readonly blocks: ProofOnly<List<Entry>> = proof_only([]),
}
  // Even a message that never ends isn't held past the limit.
  claim if @partial is some(held) { held.size <= @max_message_size }

  // It never reads a block whose checksum is wrong.
  claim @block_number == framing.next_number(@blocks) and framing.all_pass(@blocks)

  claim @partial == framing.read_blocks(@max_message_size, @blocks).partial

pub fn Unpacker.new(rate: Rate, max_message_size: Size) -> Unpacker {
  claim result.rate == rate and result.max_message_size == max_message_size and result.blocks == []

  Unpacker { rate, max_message_size, partial: none, block_number: 0 }
}

// All that has come of its blocks so far.
pub spec fn Unpacker.reported(self) -> [Report] {
  framing.read_blocks(@max_message_size, @blocks).reports
}

// The Unpacker has kept its limit, and all that it has reported since has been added to the events.
pub spec fn passes_on(
  before: Unpacker,
  after: Unpacker,
  earlier: [Event],
  events: [Event],
) -> Bool {
  after.max_message_size == before.max_message_size
    and framing.grow_alike(before.reported(), after.reported(), earlier, events)
}

// The next block is read at this rate. An unfinished message carries on.
pub fn Unpacker.set_rate(edit self, rate: Rate) {
  claim identical(self, Unpacker { ..old self, rate })

  @rate = rate
}

// Goes on from the block with this number, and reports that something was missed on the way.
pub fn Unpacker.skip_to(edit self, block_number: u32, edit events: List<Event>) {
  claim events == old events + [Event.damaged] and @partial is none
  claim @blocks == old @blocks + [Entry.skip(block_number)] and @block_number == block_number
  claim @rate == old @rate and @max_message_size == old @max_message_size
  claim @reported() == (old self).reported() + [Report.damaged]

  @block_number = block_number
  @partial = none
  events.push(:damaged)
  @blocks = proof_only(@blocks + [Entry.skip(block_number)])
}

// Returns how many blocks after the next one these bytes would pass their checksum.
pub fn Unpacker.offset_of(self, bytes: block.Bytes) -> Offset {
  claim (result == 0) == is_intact(@rate, bytes, @block_number)

  // Running the checksum backward is slow, and most blocks are the one that's expected.
  if is_intact(@rate, bytes, @block_number) { return 0 }
  checksum.number_of(@rate, bytes) -% @block_number
}

// Reads the next block if the receiver has admitted it, and otherwise refuses it. Every block of
// both receivers comes this way, and is admitted by a GapWatch that was given its `offset_of`.
pub fn Unpacker.take_block(
  edit self,
  bytes: block.Bytes,
  is_admitted: Bool,
  edit events: List<Event>,
) {
  // The checksum isn't checked again, so each caller has to prove that it admits no wrong one.
  proved require if is_admitted { is_intact(@rate, bytes, @block_number) }

  // Nothing is delivered from a block that's refused or whose checksum is wrong, or kept from
  // before it.
  claim if not is_admitted or not is_intact(@rate, bytes, old @block_number) {
    events == old events + [Event.damaged] and @partial is none
  }

  spec entry = if is_admitted { Entry.block(old @rate, bytes) } else { Entry.refused }
  claim @blocks == old @blocks + [entry] and @block_number == old @block_number +% 1
  claim @rate == old @rate and passes_on(old self, self, old events, events)

  is_sound = is_admitted
    and add_fragments(bytes[..body_size(@rate)], @max_message_size, edit @partial, edit events)
  if not is_sound {
    @partial = none
    events.push(:damaged)
  }

  @block_number +%= 1
  @blocks = proof_only(@blocks + [entry])
}

// Returns false if it comes to something that a Packer wouldn't have written.
fn add_fragments(
  body: [u8],
  limit: Size,
  edit partial: List<u8>?,
  edit events: List<Event>,
) -> Bool {
  proved require (partial?.size else 0) <= limit
  claim (partial?.size else 0) <= limit

  spec outcome = framing.read_body(body, limit, old partial)
  claim framing.reports_of(old events) + outcome.reports
    == framing.reports_of(events) + if result { [] } else { [Report.damaged] }
  claim outcome.partial == if result { partial } else { none }

  var at: Size = 0
  while at + header_size <= body.size and body[at] != 0 {
    invariant at <= body.size and (partial?.size else 0) <= limit

    spec rest = framing.read_body(body[at..], limit, partial)

    invariant framing.reports_of(old events) + outcome.reports
      == framing.reports_of(events) + rest.reports
    invariant outcome.partial == rest.partial
    decreases body.size - at

    flags = body[at]
    if flags & ~(starts_message | ends_message) != fragment_mark { return false }
    start = at + header_size
    fragment = body.slice(start, start + body[at + 1]) else return false
    at = start + fragment.size

    if flags & starts_message != 0 {
      if partial is not none { return false }
      partial = List<u8>()
    }

    var message = partial.take() else continue
    if message.size + fragment.size > limit {
      events.push(:too_long)
      continue
    }

    message.extend(fragment)
    if flags & ends_message != 0 { events.push(:message(message)) } else { partial = message }
  }

  true
}
