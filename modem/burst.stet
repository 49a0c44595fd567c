// The training burst, from which a receiver learns about the wire. It's:
//
//   272 samples  a Frank sequence of 16, 17 times over, which gives the echoes
//   256 samples  a probe of known points from the densest grid, which gives the noise
//   15 samples   silence, while the echoes die away
import ./grid
import ./signal { Sample, max_echo_delay }

// The Frank sequence's first period fills the wire with its echoes, and the repeats are measured.
pub const period = max_echo_delay + 1
pub const repeat_count = 16

pub const probe_start = (1 + repeat_count) * period
pub const probe_size = 256

// The size of the burst without its silence, and with it.
pub const heard_size = probe_start + probe_size
pub const size = heard_size + max_echo_delay

pub const samples: [Sample; size] = modulate()

fn modulate() -> [Sample; size] {
  var sent = [signal.silence; size]
  for at in 0..probe_start {
    (re, im) = frank(at % period)
    sent[at] = Sample { i: i16(re * signal.level), q: i16(im * signal.level) }
  }

  for at, label in signal.pseudo_random(0x5eed_0002) {
    sent[probe_start + at] = grid.sample_of(:qam256, label)
  }

  sent
}

pub type Sign = Int where -1 <= it <= 1

pub fn frank(at: Size) -> (Sign, Sign) {
  claim result.0 == 0 or result.1 == 0

  match (at / 4) * (at % 4) % 4 {
    0 => (1, 0)
    1 => (0, 1)
    2 => (-1, 0)
    else => (0, -1)
  }
}

pub spec fn is_start_of(heard: [Sample]) -> Bool {
  heard.size >= heard_size and heard[..heard_size] == samples[..heard_size]
}

// There's silence up to `first`, and then as much of the burst as there's room for. What comes
// before the first place for a probe doesn't matter.
pub spec fn leads_up_to(heard: [Sample], first: Int) -> Bool {
  first >= 0 and every at in min(probe_start, first)..min(heard.size, first + heard_size) {
    heard[at] == if at < first { signal.silence } else { samples[at - first] }
  }
}
