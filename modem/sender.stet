// The sending end of a link.
import ./block
import ./burst
import ./framing { Entry }
import ./grid { Rate }
import ./packing { Given, Packer }
import ./signal { Sample }

pub type BlockCount = Int where it >= 1

// Makes one unbroken stream of samples: a training burst, and then blocks for as long as it's
// asked.
pub type Sender {
  pub readonly rate: Rate,
  internal readonly packer: Packer,
  has_sent_burst: Bool,
  internal readonly sent: ProofOnly<List<Sample>> = proof_only([]),  // All that it has transmitted.
}
  claim @packer.rate == @rate
  claim if @has_sent_burst {
    is_stream(@rate, @packer.blocks, @sent)
  } else {
    @sent == [] and @packer.blocks == []
  }

// These samples are the burst, and then these blocks.
pub spec fn is_stream(rate: Rate, blocks: [Entry], samples: [Sample]) -> Bool {
  samples.size == burst.size + blocks.size * block.size
    and burst.is_start_of(samples)
    and every n in 0..blocks.size {
      blocks[n] is :block(its_rate, bytes)
        and its_rate == rate
        and block.carries(rate, bytes, symbols_of(samples, n))
    }
}

// The symbols of a stream's block.
pub spec fn symbols_of(stream: [Sample], n: Int) -> [Sample] {
  require 0 <= n, burst.heard_size + (n + 1) * block.size <= stream.size

  stream[burst.size + n * block.size..burst.heard_size + (n + 1) * block.size]
}

pub fn Sender.new(rate: Rate) -> Sender {
  claim result.rate == rate and result.packer.messages == [] and result.sent == []

  Sender { rate, packer: Packer(rate), has_sent_burst: false }
}

// Queues an ordinary message of any size. It goes out by `transmit`.
pub fn Sender.send(edit self, message: [u8]) {
  claim @packer.messages == old @packer.messages + [message] and @sent == old @sent
  claim @packer.history.given
    == old @packer.history.given + [Given { bytes: message, is_urgent: false }]

  @packer.add(message)
}

// Queues a message of any size ahead of the ordinary ones. It waits only for earlier urgent ones,
// and for the rest of a message that's half sent.
pub fn Sender.send_urgent(edit self, message: [u8]) {
  claim @packer.history.given
    == old @packer.history.given + [Given { bytes: message, is_urgent: true }]
  claim @sent == old @sent

  @packer.add_urgent(message)
}

// Whether every message has been transmitted.
pub fn Sender.is_idle(self) -> Bool { @packer.is_empty() }

// Returns the stream's next samples, which carry all that's queued, or as much as fits in
// `max_blocks`. If nothing is queued, they're one empty block. The receiver keeps its place by
// counting samples, so keep the wire filled with those between messages, and never pause.
pub fn Sender.transmit(edit self, max_blocks: BlockCount = Int.max_value()) -> List<Sample> {
  claim @sent == old @sent + result and @packer.messages == old @packer.messages
  claim @packer.history == old @packer.history
  claim @is_idle() or result.size >= max_blocks * block.size

  // It never leaves the wire empty or goes over the limit, and an idle sender gives just one block.
  spec burst_size = if old @sent == [] { burst.size } else { 0 }
  claim block.size <= result.size - burst_size <= max_blocks * block.size
  claim if (old self).is_idle() { result.size == burst_size + block.size }

  var samples = List<Sample>()
  if not @has_sent_burst { samples.extend(burst.samples) }
  @has_sent_burst = true

  for count in 0..max_blocks {
    // Each pass adds one whole block to an unbroken stream.
    invariant is_stream(@rate, @packer.blocks, @sent + samples)
      and samples.size == burst_size + count * block.size
    invariant if (old self).is_idle() { count == 0 and @packer.is_empty() }

    spec (blocks, stream) = (@packer.blocks, @sent + samples)
    bytes = @packer.next_block()
    modulated = block.modulate(@rate, bytes)
    samples.extend(modulated)
    proof the_stream_grows(@rate, blocks, stream, bytes, modulated)
    if @packer.is_empty() { break }
  }

  @sent = proof_only(@sent + samples)
  samples
}

proof fn the_stream_grows(
  rate: Rate,
  blocks: [Entry],
  stream: [Sample],
  bytes: block.Bytes,
  samples: [Sample],
) {
  require is_stream(rate, blocks, stream), samples.size == block.size
  require block.carries(rate, bytes, samples[..block.symbol_count])

  claim is_stream(rate, blocks + [Entry.block(rate, bytes)], stream + samples)
}
