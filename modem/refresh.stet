// A refresh, which has all that a receiver needs to join a stream. On the wire it's:
//
//   543 samples  a training burst
//   258 symbols  a block on the sparsest grid, which holds three copies of the header
//   48 samples   a seal of known points, where any other block has its silence
//   15 samples   silence, while the echoes die away
//
// A copy of the header is little-endian, and is:
//
//   1 byte   the rate's position in its table
//   4 bytes  the number of the block that follows
//   4 bytes  a digest of all the blocks before that
//   8 bytes  the interval
//   4 bytes  a CRC-32 of the rest
//
// Any one copy will do, so a header gets through more often than a block does.
//
// A message can imitate nearly any samples, but it can't fill the silence that ends each block,
// unless it's crafted to do that with a strong echo. So a refresh is taken only if every window of
// it is what its header says was sent, but for one sample. The seal tells it from a plain Sender's
// burst and first block.
import crc
import ./block
import ./burst
import ./channel { Channel, clean }
import ./grid { Rate }
import ./signal { Sample, max_echo_delay }
import ./training { Line }
import ./training/probe
import ./viterbi

// How many blocks go out after one refresh and before the next.
pub type Interval = Int where it >= 1

pub data Header { rate: Rate, block_number: u32, digest: u32, interval: Interval }

// Two senders' blocks have the same numbers, so it takes the digest to tell their streams apart.
// It starts from 0. A block ends in its own CRC-32, which would cancel out of another of those.
pub fn add_to_digest(digest: u32, rate: Rate, bytes: block.Bytes) -> u32 {
  crc.crc32c(digest, bytes[..block.capacity(rate)])
}

const header_rate = Rate.qam8
const copy_count = 3
const fields_size = 17
const copy_size = fields_size + 4

const header_start = burst.size
const seal_start = header_start + block.symbol_count

// This is long enough that wherever the blocks' silences fall, one of them is in a Frank sequence.
// There, a message can't explain it away by imitating some echoes too.
const seal_size = 48

// The size of a refresh without its last silence, and with it.
pub const heard_size = seal_start + seal_size
pub const size = heard_size + max_echo_delay

pub fn modulate(header: Header) -> [Sample; size] {
  claim every at in 0..size { result[at] == sample_sent(header, at) }

  var samples = [signal.silence; size]
  samples[..header_start].copy_from(burst.samples)
  samples[header_start..][..block.size].copy_from(block.modulate(header_rate, encode(header)))
  samples[seal_start..heard_size].copy_from(burst.samples[..seal_size])
  samples
}

pub spec fn sample_sent(header: Header, at: Int) -> Sample {
  if at < 0 or at >= heard_size { return signal.silence }
  if at < header_start { return burst.samples[at] }
  if at >= seal_start { return burst.samples[at - seal_start] }
  grid.sample_of(header_rate, block.label_sent(header_rate, encode(header), at - header_start))
}

// There's silence up to `first`, and then as much of this refresh as there's room for. What comes
// before the first place for a probe doesn't matter.
pub spec fn leads_up_to(heard: [Sample], first: Int, header: Header) -> Bool {
  first >= 0 and every at in min(burst.probe_start, first)..min(heard.size, first + heard_size) {
    heard[at] == sample_sent(header, at - first)
  }
}

// The two facts about training that the proofs suppose, and that tests run.
pub spec fn knows_training() -> Bool {
  training.knows_a_clean_wire() and probe.knows_an_early_burst()
}

// `end` is where the seal's direct signal ends.
pub data Found { header: Header, line: Line, end: Size }

// Finds the first whole refresh in what was heard. Each place is judged by the `heard_size` samples
// that start there, and by no others.
pub fn find(heard: [Sample]) -> Found? {
  claim if result is some(found) { heard_size - max_echo_delay <= found.end <= heard.size }

  claim if heard.size < heard_size { result is none }

  // After silence, an unchanged refresh is taken as soon as it's whole, whatever its header holds.
  claim every first: Int {
    every header: Header {
      if knows_training() and leads_up_to(heard, first, header) {
        if first + heard_size > heard.size {
          result is none
        } else {
          result is some(found)
            and found.header == header
            and found.line.channel == clean
            and found.end == first + heard_size
        }
      }
    }
  }

  var from: Size = 0
  while from <= heard.size - heard_size {
    invariant every first: Int {
      every header: Header {
        if knows_training() and leads_up_to(heard, first, header) { from == 0 }
      }
    }

    bursts = heard[from..heard.size - (heard_size - burst.heard_size)]
    next = try training.find(bursts, :receiving)

    // The direct signal may have started before these, but its first samples aren't needed.
    end = from + next.start() + heard_size
    if read(heard[end - judged_size..end], next.estimate.channel) is some(header) {
      return Found { header, line: next.estimate.line(tail: []), end }
    }

    from += next.noticed_at + 1
  }

  none
}

// A refresh's first few samples have the echoes of whatever came before it, so they're left out.
const skipped_size = max_echo_delay
const judged_size = heard_size - skipped_size

spec fn is_unchanged(heard: [Sample], header: Header) -> Bool {
  every at in 0..heard.size { heard[at] == sample_sent(header, skipped_size + at) }
}

fn read(heard: [Sample], channel: Channel) -> Header? {
  require heard.size == judged_size
  claim every sent: Header {
    if channel == clean and is_unchanged(heard, sent) { result == sent }
  }

  symbols = heard[header_start - skipped_size..seal_start - skipped_size]
  bytes = viterbi.decode(header_rate, channel, symbols)
  header = try (decode(bytes) else read_around_a_click(heard, channel))
  if fits(heard, modulate(header)[..heard_size], channel) { header } else { none }
}

// The first copy's symbols, and as many more as the search takes to settle on them.
const first_copy_reach = 8 * copy_size / header_rate.bits + 16

// On a wire with strong echoes, one wrong symbol can spoil all the copies after it. There's no
// telling which sample was the click, so this searches without each in turn.
fn read_around_a_click(heard: [Sample], channel: Channel) -> Header? {
  require heard.size == judged_size

  // That's slow, so it's only done if there's a seal. Its first samples have the header's echoes.
  seal = heard.last_items(seal_size - max_echo_delay)
  if not fits(seal, burst.samples[..seal_size], channel) { return none }

  symbols = heard[header_start - skipped_size..seal_start - skipped_size]
  for click in 0..first_copy_reach {
    bytes = viterbi.decode(header_rate, channel, symbols, ignored: click)
    if decode(bytes) is some(header) { return header }
  }

  none
}

// A window is as long as a block's silence, and may be wrong by a third of the usual energy.
// That's four times the noise that qam8 can bear, and less than a silence would leave.
const window_size = max_echo_delay
const max_error = window_size * signal.level * signal.level / 3

// One sample counts for just over half of that at most. So a window can have one click of any
// loudness but not two, and a silence in a Frank sequence still counts in full.
const max_click = max_error / 2 + 1

// `sent` starts earlier than `heard`, with the samples whose echoes reach it.
fn fits(heard: [Sample], sent: [Sample], channel: Channel) -> Bool {
  require sent.size == max_echo_delay + heard.size
  claim if channel == clean and heard == sent[max_echo_delay..] { result }

  var errors: [Error; window_size] = [0; window_size]
  for at, sample in heard {
    (i, q) = channel.unexplained(sample, sent[at..at + 1 + max_echo_delay])
    errors[at % window_size] = Error(min(i128(i) * i + i128(q) * q, max_click))
    if errors.sum() > max_error { return false }
  }

  true
}

type Error = Int where 0 <= it <= max_click

fn encode(header: Header) -> block.Bytes {
  claim decode_copy(result[..copy_size]) == header and block.is_padded(header_rate, result)

  one = encode_copy(header)
  var bytes = [u8(0); block.max_capacity]
  for n in 0..copy_count { bytes[n * copy_size..][..copy_size].copy_from(one) }
  prove bytes[..copy_size] == one[..]
  bytes
}

fn encode_copy(header: Header) -> [u8; copy_size] {
  claim decode_copy(result) == header

  var one = [u8(0); copy_size]
  one[0] = u8(Int(header.rate))
  one.store_le32(1, header.block_number)
  one.store_le32(5, header.digest)
  one.store_le64(9, u64(header.interval))
  one.store_le32(fields_size, crc.crc32(0, one[..fields_size]))
  one
}

fn decode(bytes: block.Bytes) -> Header? {
  for n in 0..copy_count {
    if decode_copy(bytes[n * copy_size..][..copy_size]) is some(header) { return header }
  }

  none
}

fn decode_copy(bytes: [u8]) -> Header? {
  require bytes.size == copy_size

  if bytes.load_le32(fields_size) != crc.crc32(0, bytes[..fields_size]) { return none }
  Header {
    rate: try Rate.all.get(bytes[0]),
    block_number: bytes.load_le32(1),
    digest: bytes.load_le32(5),
    interval: try Interval.of(try Int.of(bytes.load_le64(9))),
  }
}
