test encode {
  :call(Call { car: 3, cabin: 12, reason: :emergency })                     => [1, 3, 12, 1]
  :heating(Heating { car: 3, cabin: 12, is_on: true, tenths_celsius: -15 }) => [2, 3, 12, 1, 0xf1, 0xff]
}

test decode {
  [1, 7, 2, 2]       => :call(Call { car: 7, cabin: 2, reason: :canceled })
  [2, 7, 2, 0, 4, 1] => :heating(Heating { car: 7, cabin: 2, is_on: false, tenths_celsius: 260 })
  []                 => none
  [1, 7, 2, 3]       => none
  [1, 7, 2, 0, 0]    => none
  [2, 7, 2, 2, 0, 0] => none
}
