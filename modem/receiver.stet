// The receiving end of a link.
import system
import ./block
import ./framing { Event, Unpacker }
import ./grid { Rate }
import ./signal { Sample, max_echo_delay }
import ./training { Line }
import ./viterbi

// How many samples are taken in at a time, so that a large push isn't copied whole.
const piece_size = 4096

// Listens for the start of one Sender's stream, trains on its burst, and then decodes its blocks.
pub type Receiver {
  pub readonly rate: Rate,
  pub readonly line: Line?,  // It's none until the burst has been heard.
  pending: List<Sample>,
  unpacker: Unpacker,
}
  // However long it listens, it keeps less than one burst of what it has heard.
  claim @pending.size < training.heard_size

// `rate` has to be the sender's. A message is held until its end arrives, so if you don't trust the
// sender, set `max_message_size`.
pub fn Receiver.new(rate: Rate, max_message_size: Size = system.default_decode_limit) -> Receiver {
  Receiver { rate, line: none, pending: [], unpacker: Unpacker(rate, max_message_size) }
}

// Takes the next samples from the wire, in pieces of any size, and returns what they completed.
pub fn Receiver.push(edit self, samples: [Sample]) -> List<Event> {
  var events = List<Event>()
  for piece in samples.chunks(piece_size) {
    @pending.extend(piece)
    if @line is none { @line = listen(edit @pending) }
    if @line is some(line) {
      decode(@rate, line, edit @pending, edit @unpacker, edit events)
    }
  }

  events
}

// Looks for the burst, and drops the samples that are no longer needed either way.
fn listen(edit pending: List<Sample>) -> Line? {
  claim if result is none { pending.size < training.heard_size }

  (start, line) = training.find(pending) else {
    pending.remove_range(0, max(pending.size - (training.heard_size - 1), 0))
    return none
  }

  pending.remove_range(0, start + training.heard_size)
  line
}

// Decodes every whole block, and drops its samples. Each is taken with the silence before it and
// not the one after, so that a message arrives as soon as its last symbol does.
fn decode(
  rate: Rate,
  line: Line,
  edit pending: List<Sample>,
  edit unpacker: Unpacker,
  edit events: List<Event>,
) {
  claim pending.size < block.size

  count = pending.size / block.size
  for n in 0..count {
    symbols = pending[n * block.size + max_echo_delay..(n + 1) * block.size]
    cells = viterbi.search(rate, line.channel, symbols)
    unpacker.add_block(block.read_cells(rate, cells), edit events)
  }

  pending.remove_range(0, count * block.size)
}
