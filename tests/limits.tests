// The limits of the wire that README.md lists. Each shows as it says there, and its remedy works.
import ../trellis { Decibels, Rate, Sample }
import ../wire { Path, Wire }
import ./helpers { no_links, one_per_block, plain_stream, receive, silence, tea, tea_stream }

// Measures a wire, and returns the rate that's selected and how many of 20 blocks are lost at it.
fn try_out(edit link: Wire, margin: Decibels = 3.0) -> (Rate, Int)? {
  rate = try trellis.measure(link.carry(trellis.training_burst()))?.best_rate(margin)
  events = receive(rate, link.carry(plain_stream(rate, one_per_block(rate, 20))))
  (rate, 20 - events.count(event => event is :message(_)))
}

test "a click in the burst for measure can cost the rate, and measuring again mends that" {
  var link = Wire([Path { gain: 0.5 }], noise: 0.005), heard = link.carry(trellis.training_burst())
  heard[400] = Sample { i: 32_767, q: 32_767 }
  expect trellis.measure(heard) is some(line) and line.best_rate() is none
  expect try_out(edit link) == (:qam256, 0)
}

test "a very late echo gets too dense a grid every time, unless the margin is wider" {
  var link = Wire([Path {}, Path { delay: 500, gain: 0.1 }], noise: 0.005)
  for _ in 0..2 {
    expect try_out(edit link) == (:qam128, 20)
    _ = link.carry(silence(500))
  }

  expect try_out(edit link, margin: 10.0) == (:qam32, 0)
}

test "a very early path is taken for the direct signal, and nothing arrives until it's removed" {
  var leaky = Wire([Path { gain: 0.1 }, Path { delay: 600 }], noise: 0.005)
  expect try_out(edit leaky) == (:qam64, 20)

  var link = Wire([Path { delay: 600 }], noise: 0.005)
  expect trellis.measure(link.carry(trellis.training_burst() + silence(600)))?.best_rate()
    == :qam256
  expect receive(:qam256, link.carry(plain_stream(:qam256, [tea]) + silence(600)))
    == [:message(tea)]
}

test "a wire that's too loud gets too dense a grid every time, until it's turned down" {
  var loud = Wire([Path { gain: 3.6, phase: 45.0 }, Path { delay: 3, gain: 2.4, phase: 45.0 }])
  for _ in 0..2 {
    expect try_out(edit loud) is some((:qam256, lost)) and lost >= 4
  }

  var link = Wire([Path { gain: 2.9, phase: 45.0 }, Path { delay: 3, gain: 2.0, phase: 45.0 }])
  expect try_out(edit link) == (:qam256, 0)
}

test "a dozen equal paths give no burst and no link, until the echoes are weakened" {
  var paths = List.filled_by(12, delay => Path { delay, gain: 0.2, phase: F64(71 * delay * delay) })
  var crowded = Wire(paths)
  expect trellis.measure(crowded.carry(trellis.training_burst())) is none
  expect receive(:qam64, crowded.carry(tea_stream())) == no_links(3)

  for edit echo in paths[1..] { echo.gain = 0.1 }
  var link = Wire(paths)
  expect try_out(edit link) == (:qam256, 0)
}
