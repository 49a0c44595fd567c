// The sending end of a link that mends itself.
part proofs/schedule

import ./block
import ./checksum
import ./framing { Entry }
import ./grid { Rate }
import ./packing { Given, Packer }
import ./refresh { Header, Interval }
import ./sender { BlockCount }
import ./signal { Sample }

// Makes one unbroken stream of blocks, with a refresh before the first and then at every interval.
pub type RefreshingSender {
  pub readonly interval: Interval,
  internal readonly packer: Packer,
  next_rate: Rate,
  blocks_until_refresh: Int = 0,
  digest: u32 = 0,
  internal readonly sent: ProofOnly<List<Sample>> = proof_only([]),  // All that it has transmitted.
}
  claim is_stream(@interval, @packer.blocks, @sent)
  claim @blocks_until_refresh == blocks_left(@interval, @packer.blocks.size)
  claim @digest == digest_of(@packer.blocks)
  claim if @packer.blocks.last() is some(last) { rate_of(last) == @packer.rate }

pub fn RefreshingSender.new(rate: Rate, interval: Interval) -> RefreshingSender {
  claim result.interval == interval and result.packer.messages == [] and result.sent == []

  RefreshingSender { interval, packer: Packer(rate), next_rate: rate }
}

// Queues an ordinary message of any size. It goes out by `transmit`.
pub fn RefreshingSender.send(edit self, message: [u8]) {
  claim @packer.messages == old @packer.messages + [message] and @sent == old @sent
  claim @packer.history.given
    == old @packer.history.given + [Given { bytes: message, is_urgent: false }]

  @packer.add(message)
}

// Queues a message ahead of the ordinary ones, as a plain Sender's `send_urgent` does. It doesn't
// bring a refresh or a change of rate forward.
pub fn RefreshingSender.send_urgent(edit self, message: [u8]) {
  claim @packer.history.given
    == old @packer.history.given + [Given { bytes: message, is_urgent: true }]
  claim @sent == old @sent

  // It brings no refresh or change of rate forward.
  claim identical(self, RefreshingSender { ..old self, packer: @packer })
  claim @packer.rate == old @packer.rate

  @packer.add_urgent(message)
}

// Changes the rate at the next refresh, unless another is asked for before then.
pub fn RefreshingSender.request_rate(edit self, rate: Rate) {
  claim @packer.messages == old @packer.messages and @sent == old @sent
  claim @packer.history == old @packer.history

  @next_rate = rate
}

// Whether every message has been transmitted.
pub fn RefreshingSender.is_idle(self) -> Bool { @packer.is_empty() }

// Returns the stream's next samples, as a plain Sender's `transmit` does. A refresh goes out with
// the block that follows it, and doesn't count toward `max_blocks`.
pub fn RefreshingSender.transmit(
  edit self,
  max_blocks: BlockCount = Int.max_value(),
) -> List<Sample> {
  claim @sent == old @sent + result and @packer.messages == old @packer.messages
  claim @packer.history == old @packer.history

  // It never leaves the wire empty or goes over the limit, and stops short only if it's idle.
  spec before = old @packer.blocks.size
  claim before < @packer.blocks.size <= before + max_blocks
  claim @is_idle() or @packer.blocks.size == before + max_blocks

  var samples = List<Sample>()
  for _ in 0..max_blocks {
    @transmit_block(edit samples)
    if @packer.is_empty() { break }
  }

  samples
}

// Adds the next block to `samples`, after a refresh if one is due.
fn RefreshingSender.transmit_block(edit self, edit samples: List<Sample>) {
  claim (old samples).is_prefix_of(samples) and @sent == old @sent + samples[old samples.size..]
  claim @packer.messages == old @packer.messages and @packer.history == old @packer.history
  claim @packer.blocks.size == old @packer.blocks.size + 1

  // The rate changes only at a refresh, and then to the last that was asked for.
  claim @packer.rate
    == if old @blocks_until_refresh == 0 { old @next_rate } else { old @packer.rate }

  if @blocks_until_refresh == 0 {
    @packer.set_rate(@next_rate)
    @blocks_until_refresh = @interval
    samples.extend(refresh.modulate(Header {
      rate: @packer.rate,
      block_number: @packer.block_number,
      digest: @digest,
      interval: @interval,
    }))
  }

  bytes = @packer.next_block()
  samples.extend(block.modulate(@packer.rate, bytes))
  @digest = refresh.add_to_digest(@digest, @packer.rate, bytes)
  @blocks_until_refresh -= 1

  spec added = samples[old samples.size..]
  @sent = proof_only(@sent + added)
}
