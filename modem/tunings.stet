// How a FollowingReceiver decodes a block, with two measurements of the wire to choose from.
//
// A damaged refresh can look just like a change in the wire, and only a block can tell which it
// was. So the latest refresh isn't trusted until it decodes a block that the trusted one can't.
import ./block
import ./channel { Channel, clean }
import ./checksum
import ./gaps { GapWatch, Offset }
import ./grid { Rate }
import ./refresh
import ./signal { Sample, max_echo_delay }
import ./unpacking { Unpacker }
import ./viterbi

// One way to read blocks, as a refresh showed it.
pub data Tuning {
  channel: Channel,
  wait: Int,  // How many samples are to come, up to the next block's last symbol.

  // No block passes after a gap, so there's no telling which Tuning reads them right. Each has to
  // watch its own readings.
  watch: GapWatch = gaps.calm,
}

pub data Tunings { trusted: Tuning, latest: Tuning }

// The two are close together, and the later has this many samples to wait.
pub spec fn Tunings.are_waiting(self, least: Int, most: Int) -> Bool {
  least <= @wait() <= most and (@trusted.wait - @latest.wait).abs() <= max_echo_delay
}

// The trusted one is for a clean wire and has this long to wait, and neither suspects a gap.
pub spec fn Tunings.trust_a_clean_wire(self, wait: Int) -> Bool {
  @trusted.channel == clean
    and @trusted.wait == wait
    and @trusted.watch == gaps.calm
    and @latest.watch == gaps.calm
}

// Takes a refresh's Tuning as the latest. The one that was trusted is kept if it's in step with
// that, but the refresh has given the block's number, which ends any doubt about a gap.
pub fn Tunings.new(latest: Tuning, trusted: Tuning?) -> Tunings {
  proved require 0 <= latest.wait <= block.size
  proved require if trusted is some(kept) { kept.wait >= -max_echo_delay }

  // They can be that far apart if noise made training take another path for the direct signal.
  if trusted is some(kept) and (kept.wait - latest.wait).abs() <= max_echo_delay {
    return Tunings { trusted: Tuning { ..kept, watch: gaps.calm }, latest }
  }

  Tunings { trusted: latest, latest }
}

// How many samples are to come before the next block can be read with either Tuning.
pub fn Tunings.wait(self) -> Int { max(@trusted.wait, @latest.wait) }

pub fn Tunings.add_wait(edit self, samples: Int) {
  proved require @are_waiting(-block.size, 2 * refresh.size), samples.abs() <= refresh.size

  @trusted.wait += samples
  @latest.wait += samples
}

// Decodes the block that `recent` ends with, as the one that the Unpacker expects. Returns its
// bytes, and whether they're admitted.
pub fn Tunings.decode(edit self, recent: [Sample], unpacker: Unpacker) -> (block.Bytes, Bool) {
  proved require @are_waiting(0, 0), recent.size >= block.size
  claim @are_waiting(-max_echo_delay, 0)
  claim if result.1 {
    checksum.is_intact(unpacker.rate, result.0, unpacker.block_number)
  }

  // A block that's heard unchanged is admitted, if it's the one that's expected.
  claim every sent: block.Bytes {
    if (old self).trust_a_clean_wire(0)
        and ends_with_block(recent, unpacker.rate, sent)
        and checksum.is_intact(unpacker.rate, sent, unpacker.block_number) {
      result.1 and result.0 == sent and self == old self
    }
  }

  by_trusted = @trusted.read(recent, unpacker)
  if by_trusted.offset == 0 { return (by_trusted.bytes, @admit_passing_block()) }

  by_latest = if @latest == @trusted { by_trusted } else { @latest.read(recent, unpacker) }
  if by_latest.offset == 0 {
    is_admitted = @admit_passing_block()
    if is_admitted { @trusted = @latest }
    return (by_latest.bytes, is_admitted)
  }

  // It failed both ways, so each watch hears how far out its own reading is.
  _ = @trusted.watch.admits(by_trusted.offset)
  _ = @latest.watch.admits(by_latest.offset)
  (by_latest.bytes, false)
}

// A block that passes with either Tuning has passed for both watches, and either can hold it back.
fn Tunings.admit_passing_block(edit self) -> Bool {
  trusted_admits = @trusted.watch.admits(0)
  latest_admits = @latest.watch.admits(0)
  trusted_admits and latest_admits
}

// What one Tuning makes of a block.
data Reading { bytes: block.Bytes, offset: Offset }

fn Tuning.read(self, recent: [Sample], unpacker: Unpacker) -> Reading {
  proved require -max_echo_delay <= @wait <= 0, recent.size >= block.size

  symbols = recent[..recent.size + @wait].last_items(block.symbol_count)
  bytes = viterbi.decode(unpacker.rate, @channel, symbols)
  Reading { bytes, offset: unpacker.offset_of(bytes) }
}

// These samples end with the last symbol of this block.
pub spec fn ends_with_block(recent: [Sample], rate: Rate, bytes: block.Bytes) -> Bool {
  block.is_sent_as(rate, bytes, recent.last_items(block.symbol_count))
}
