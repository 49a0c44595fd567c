// Searches for the training burst, by the probe that it ends with.
part proofs/noticing

import ../burst { heard_size, probe_size, probe_start }
import ../grid { Rate }
import ../signal { Sample }
import ./arithmetic { squared }
import ./purpose { Purpose }

// Returns where the first whole burst starts, along a path that stands out. That may be an echo.
pub fn find(heard: [Sample], purpose: Purpose) -> Size? {
  claim if result is some(start) { start + heard_size <= heard.size }

  spec is_known = is_noticed(burst.samples[probe_start..heard_size], purpose)
  spec is_first = is_known and burst.is_start_of(heard)
  claim if is_first { result == 0 }

  // After silence, an unchanged burst is noticed where it starts, as soon as it's whole.
  spec is_exact = is_known and purpose == :receiving and knows_an_early_burst()
  claim every first: Int {
    if is_exact and burst.leads_up_to(heard, first) {
      if first + heard_size > heard.size {
        result is none
      } else {
        result is some(start) and start == first
      }
    }
  }

  var recent: [Energies; stretch_size] = [[0; stretch_count]; stretch_size]
  for start in 0..heard.size - heard_size + 1 {
    invariant every first: Int {
      if is_exact and burst.leads_up_to(heard, first) { start <= first }
    }

    invariant every earlier in max(start - stretch_size, 0)..start {
      recent[earlier % stretch_size]
        == energies_of(heard[earlier + probe_start..earlier + heard_size])
    }

    candidate = heard[start..start + heard_size]

    // A candidate shares all but its last stretch with the one that started a stretch earlier.
    edit energies = recent[start % stretch_size]
    if start < stretch_size {
      energies = energies_of(candidate[probe_start..])
    } else {
      spec before = energies
      for n in 1..stretch_count { energies[n - 1] = energies[n] }
      energies[stretch_count - 1] = energy_of(candidate[heard_size - stretch_size..])
      proof energies_slide(
        heard[start + probe_start - stretch_size..start + heard_size],
        before,
        energies,
      )
    }

    prove every first: Int {
      if is_exact and burst.leads_up_to(heard, first) {
        if start == first {
          candidate == burst.samples[..heard_size]
        } else {
          not is_probe(candidate[probe_start..], energies, purpose)
        }
      }
    } by {
      if start < first {
        an_early_probe_is_no_probe(candidate[probe_start..], first - start)
      }
    }

    if is_probe(candidate[probe_start..], energies, purpose) { return start }
  }

  none
}

// Whether `find` would take these samples for the probe.
pub fn is_noticed(heard: [Sample], purpose: Purpose) -> Bool {
  require heard.size == probe_size

  is_probe(heard, energies_of(heard), purpose)
}

// No earlier part of the burst is taken for its probe. The proofs suppose that, and a test runs it.
pub spec fn knows_an_early_burst() -> Bool {
  every by in 1..=heard_size { not is_noticed_early(by) }
}

pub fn is_noticed_early(by: Size) -> Bool { is_noticed(early_probe(by), :receiving) }

fn early_probe(by: Size) -> [Sample; probe_size] {
  claim is_early(result, by)

  var heard = [signal.silence; probe_size]
  for at in 0..probe_size {
    if probe_start + at >= by { heard[at] = burst.samples[probe_start + at - by] }
  }

  heard
}

// The probe's points in the grid's units, which are small enough to correlate in 32 bits.
data Point { x: Coordinate, y: Coordinate }
type Coordinate = i16 where -15 <= it <= 15

const points: [Point; probe_size] = list_points()

// The same, a quarter turn on, so that each axis of a correlation is one multiply-and-add.
const turned_points: [Point; probe_size] = turn(points)

const probe_energy = points.sum(point => Int(point.x).pow(2) + Int(point.y).pow(2))

fn list_points() -> [Point; probe_size] {
  var listed = [Point { x: 0, y: 0 }; probe_size]
  unit = i16(Rate.qam256.unit)
  for at, sample in burst.samples[probe_start..heard_size] {
    listed[at] = Point { x: sample.i / unit, y: sample.q / unit }
  }

  listed
}

fn turn(take turned: [Point; probe_size]) -> [Point; probe_size] {
  for edit point in turned { point = Point { x: -point.y, y: point.x } }
  turned
}

// The probe is judged in stretches, so that those with a click in them can be left out.
pub const stretch_size = 16
pub const stretch_count = probe_size / stretch_size

// The energy of one stretch, and of each one in a probe.
pub type Energy = Int where 0 <= it <= stretch_size << 31
type Energies = [Energy; stretch_count]

// Whether enough of the samples' energy is a copy of the probe, once any clicks are silenced.
// Gaussian noise of any loudness passes about once in 10^13 tries, or three times in 10^11 with
// clicks in it.
fn is_probe(heard: [Sample], energies: Energies, purpose: Purpose) -> Bool {
  require heard.size == probe_size

  if find_click(energies, stretch_count) is none {
    return stands_out(heard, energies, probe_energy, purpose)
  }

  // One click can have more energy than the whole probe, and would hide it.
  var rest = [signal.silence; probe_size], rest_energies = energies, count = stretch_count
  rest.copy_from(heard)
  while count > 0 and find_click(rest_energies, count) is some(n) {
    rest[n * stretch_size..][..stretch_size].fill(signal.silence)
    rest_energies[n] = 0
    count -= 1
  }

  // Less of the probe is looked for, but not so little that noise could pass for it.
  sent_energy = probe_energy * max(count, stretch_count - 3) / stretch_count
  stands_out(rest, rest_energies, sent_energy, purpose)
}

fn energies_of(heard: [Sample]) -> Energies {
  require heard.size == probe_size
  claim every n in 0..stretch_count {
    result[n] == energy_of(heard[n * stretch_size..][..stretch_size])
  }

  var energies: Energies = [0; stretch_count]
  for n in 0..stretch_count {
    energies[n] = energy_of(heard[n * stretch_size..][..stretch_size])
  }

  energies
}

pub simd fn energy_of(stretch: [Sample]) -> Energy {
  require stretch.size == stretch_size

  var energy = 0
  for at in 0..stretch_size {
    invariant 0 <= energy <= at << 31

    (i, q) = (i32(stretch[at].i), i32(stretch[at].q))
    energy += Int(i.abs() * i.abs() + q.abs() * q.abs())
  }

  energy
}

// Returns the loudest stretch, if it has over twice the average energy of the `count` not silenced.
fn find_click(energies: Energies, count: Int) -> Size? {
  require 1 <= count <= stretch_count
  claim if result is some(n) { n < stretch_count }

  var total = 0, loudest: Energy = 0
  for energy in energies {
    total += energy
    loudest = max(loudest, energy)
  }

  if loudest * count > 2 * total { energies.find(loudest) } else { none }
}

simd fn stands_out(
  heard: [Sample],
  energies: Energies,
  sent_energy: Int,
  purpose: Purpose,
) -> Bool {
  require heard.size == probe_size, 0 <= sent_energy <= probe_energy

  var re = i32(0), im = i32(0), total = 0
  for at in 0..probe_size {
    (i, q, x, y) = (i32(heard[at].i), i32(heard[at].q), i32(points[at].x), i32(points[at].y))
    re += i * x + q * y
    im += i * i32(turned_points[at].x) + q * i32(turned_points[at].y)
  }

  for energy in energies { total += energy }
  purpose.power_parts * (squared(re) + squared(im)) > total * sent_energy
}
