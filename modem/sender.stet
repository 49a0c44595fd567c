// The sending end of a link.
import ./block
import ./framing { Packer }
import ./grid { Rate }
import ./signal { Sample }
import ./training

pub type BlockCount = Int where it >= 1

// Makes one unbroken stream of samples: a training burst, and then blocks for as long as it's
// asked.
pub type Sender { pub readonly rate: Rate, packer: Packer, has_sent_burst: Bool }

pub fn Sender.new(rate: Rate) -> Sender {
  Sender { rate, packer: Packer(rate), has_sent_burst: false }
}

// Queues a message of any size. It goes out by `transmit`.
pub fn Sender.send(edit self, message: [u8]) { @packer.add(message) }

// Whether every message has been transmitted.
pub fn Sender.is_idle(self) -> Bool { @packer.is_empty() }

// Returns the stream's next samples, which carry all that's queued, or as much as fits in
// `max_blocks`. If nothing is queued, they're one empty block. The receiver keeps its place by
// counting samples, so keep the wire filled with those between messages, and never pause.
pub fn Sender.transmit(edit self, max_blocks: BlockCount = Int.max_value()) -> List<Sample> {
  var samples = List<Sample>()
  if not @has_sent_burst { samples.extend(training.burst) }
  @has_sent_burst = true

  for _ in 0..max_blocks {
    samples.extend(block.modulate(@rate, @packer.next_block()))
    if @is_idle() { break }
  }

  samples
}
