// Selects a grid from the noise that training measured.
import ./decibels { Decibels }
import ./grid { Rate }

// The signal-to-noise ratio at which a grid loses fewer than one block in 1,000 to Gaussian noise.
// These were found by simulation, on wires with three echoes, and bench/thresholds.stet checks
// them.
pub table required_snr(rate: Rate) -> Decibels {
  :qam8   => 11.0
  :qam16  => 14.5
  :qam32  => 17.5
  :qam64  => 21.0
  :qam128 => 24.0
  :qam256 => 27.0
}

// Returns the densest grid that has at least `margin` to spare, or none if no grid has.
pub fn select(snr: Decibels, margin: Decibels) -> Rate? {
  claim if result is some(chosen) { meets(chosen, snr, margin) }
  claim every rate: Rate {
    if meets(rate, snr, margin) { result is some(chosen) and chosen.bits >= rate.bits }
  }

  for rate in reverse Rate.all {
    // It's widened because a margin can be any size.
    if i128(snr.units) - required_snr(rate).units >= margin.units { return rate }
  }

  none
}

spec fn meets(rate: Rate, snr: Decibels, margin: Decibels) -> Bool {
  snr.units >= required_snr(rate).units + margin.units
}

// More noise, or more caution, never gets a denser grid.
pub proof fn worse_is_never_denser(
  snr: Decibels,
  margin: Decibels,
  lower_snr: Decibels,
  wider_margin: Decibels,
) {
  require lower_snr <= snr, wider_margin >= margin

  claim if select(lower_snr, wider_margin) is some(cautious) {
    select(snr, margin) is some(chosen) and cautious.bits <= chosen.bits
  }
}

// Falling back to a sparser grid always buys at least 3 dB for each bit given up.
pub proof fn sparser_is_safer(sparse: Rate, dense: Rate) {
  require sparse.bits < dense.bits

  claim required_snr(dense).units - required_snr(sparse).units >= 30 * (dense.bits - sparse.bits)
}
