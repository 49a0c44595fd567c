// The sending end of a link that mends itself.
import ./block
import ./framing { Packer }
import ./grid { Rate }
import ./refresh { Header, Interval }
import ./sender { BlockCount }
import ./signal { Sample }

// Makes one unbroken stream of blocks, with a refresh before the first and then at every interval.
pub type RefreshingSender {
  pub readonly interval: Interval,
  internal readonly packer: Packer,
  next_rate: Rate,
  blocks_until_refresh: Int = 0,
  digest: u32 = 0,
} where 0 <= blocks_until_refresh

pub fn RefreshingSender.new(rate: Rate, interval: Interval) -> RefreshingSender {
  RefreshingSender { interval, packer: Packer(rate), next_rate: rate }
}

// Queues a message of any size. It goes out by `transmit`.
pub fn RefreshingSender.send(edit self, message: [u8]) { @packer.add(message) }

// Changes the rate at the next refresh, unless another is asked for before then.
pub fn RefreshingSender.request_rate(edit self, rate: Rate) { @next_rate = rate }

// Whether every message has been transmitted.
pub fn RefreshingSender.is_idle(self) -> Bool { @packer.is_empty() }

// Returns the stream's next samples, as a plain Sender's `transmit` does. A refresh goes out with
// the block that follows it, and doesn't count toward `max_blocks`.
pub fn RefreshingSender.transmit(
  edit self,
  max_blocks: BlockCount = Int.max_value(),
) -> List<Sample> {
  var samples = List<Sample>()
  for _ in 0..max_blocks {
    if @blocks_until_refresh == 0 {
      @packer.set_rate(@next_rate)
      @blocks_until_refresh = @interval
      samples.extend(refresh.modulate(Header {
        rate: @packer.rate,
        block_number: @packer.block_number,
        digest: @digest,
        interval: @interval,
      }))
    }

    bytes = @packer.next_block()
    samples.extend(block.modulate(@packer.rate, bytes))
    @digest = refresh.add_to_digest(@digest, @packer.rate, bytes)
    @blocks_until_refresh -= 1
    if @packer.is_empty() { break }
  }

  samples
}
