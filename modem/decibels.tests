test of_ratio {
  1, 1       => 0.0
  2, 1       => 3.0
  1, 2       => -3.1
  1001, 1    => 30.0
  1 << 62, 1 => 186.6
}

type Power = Int where it > 0

test "it agrees with the floating-point logarithm" (power: Power, reference: Power) {
  exact = 10.0 * (F64(power) / F64(reference)).log10()
  found = F64(of_ratio(power, reference).units) / 10.0
  expect exact - 0.101 <= found <= exact + 0.001
}
