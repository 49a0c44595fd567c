test select {
  30.0, 3.0  => :qam256
  29.9, 3.0  => :qam128
  29.9, 0.0  => :qam256
  20.5, 3.0  => :qam32
  14.0, 3.0  => :qam8
  13.9, 3.0  => none
  10.0, -1.0 => :qam8
}

test "a margin can be any size" {
  expect select(-5.0, Decibels.units(Int.max_value())) is none
  expect select(40.0, Decibels.units(Int.min_value())) == :qam256
}
