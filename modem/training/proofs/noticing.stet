// Why a burst that follows silence is noticed just where it starts.
part of probe

// The samples that start this many before the burst's probe, if there's silence before the burst.
spec fn is_early(heard: [Sample], by: Int) -> Bool {
  heard.size == probe_size and every at in 0..probe_size {
    heard[at]
      == if probe_start + at < by { signal.silence } else { burst.samples[probe_start + at - by] }
  }
}

proof fn an_early_probe_is_no_probe(heard: [Sample], by: Int) {
  require knows_an_early_burst(), by >= 1, is_early(heard, by)

  claim not is_probe(heard, energies_of(heard), :receiving)

  prove heard == early_probe(min(by, heard_size))[..]
}

// A probe's energies follow from those of the one that started a stretch earlier.
proof fn energies_slide(heard: [Sample], before: Energies, after: Energies) {
  require heard.size == stretch_size + probe_size, before == energies_of(heard[..probe_size])
  require every n in 1..stretch_count { after[n - 1] == before[n] }
  require after[stretch_count - 1] == energy_of(heard[probe_size..])

  claim after == energies_of(heard[stretch_size..])
}
