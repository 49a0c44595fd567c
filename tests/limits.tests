// The limits of the wire that README.md lists. Each shows as it says there, and its remedy works.
import ../trellis { Decibels, Rate, Sample }
import ../wire { Path, Wire }
import ./helpers { blocks_lost, no_links, plain_stream, receive, silence, tea, tea_stream }

fn select(edit link: Wire, margin: Decibels = 3.0) -> Rate? {
  trellis.measure(link.carry(trellis.training_burst()))?.best_rate(margin)
}

test "a click in the burst for measure can cost the rate, and measuring again mends that" {
  var link = Wire([Path { gain: 0.5 }], noise: 0.005), heard = link.carry(trellis.training_burst())
  heard[400] = Sample { i: 32_767, q: 32_767 }
  expect trellis.measure(heard) is some(line) and line.best_rate() is none
  expect select(edit link) == :qam256
  expect blocks_lost(edit link, :plain, :qam256, count: 20) == 0
}

test "a very late echo gets too dense a grid every time, unless the margin is wider" {
  var link = Wire([Path {}, Path { delay: 500, gain: 0.1 }], noise: 0.005)
  for _ in 0..2 {
    expect select(edit link) == :qam128
    expect blocks_lost(edit link, :plain, :qam128, count: 20) == 20
    _ = link.carry(silence(500))
  }

  expect select(edit link, margin: 10.0) == :qam32
  expect blocks_lost(edit link, :plain, :qam32, count: 20) == 0
}

test "a very early path is taken for the direct signal, and nothing arrives until it's removed" {
  var leaky = Wire([Path { gain: 0.1 }, Path { delay: 600 }], noise: 0.005)
  expect select(edit leaky) == :qam64
  expect blocks_lost(edit leaky, :plain, :qam64, count: 20) == 20

  var link = Wire([Path { delay: 600 }], noise: 0.005)
  expect trellis.measure(link.carry(trellis.training_burst() + silence(600)))?.best_rate()
    == :qam256
  expect receive(:qam256, link.carry(plain_stream(:qam256, [tea]) + silence(600)))
    == [:message(tea)]
}

test "a wire that's too loud gets too dense a grid every time, until it's turned down" {
  var loud = Wire([Path { gain: 3.6, phase: 45.0 }, Path { delay: 3, gain: 2.4, phase: 45.0 }])
  for _ in 0..2 {
    expect select(edit loud) == :qam256
    expect blocks_lost(edit loud, :plain, :qam256, count: 20) >= 4
  }

  var link = Wire([Path { gain: 2.9, phase: 45.0 }, Path { delay: 3, gain: 2.0, phase: 45.0 }])
  expect select(edit link) == :qam256
  expect blocks_lost(edit link, :plain, :qam256, count: 20) == 0
}

test "a dozen equal paths give no burst and no link, until the echoes are weakened" {
  var paths = List.filled_by(12, delay => Path { delay, gain: 0.2, phase: F64(71 * delay * delay) })
  var crowded = Wire(paths)
  expect trellis.measure(crowded.carry(trellis.training_burst())) is none
  expect receive(:qam64, crowded.carry(tea_stream())) == no_links(3)

  for edit echo in paths[1..] { echo.gain = 0.1 }
  var link = Wire(paths)
  expect select(edit link) == :qam256
  expect blocks_lost(edit link, :plain, :qam256, count: 20) == 0
}
