// Fits a wire's gain and echoes to the burst's Frank sequence.
//
// A Frank sequence doesn't correlate at all with any rotation of itself. So once the first period
// has filled the wire, correlating with each rotation gives the least-squares gain at that delay.
import ../burst { period, repeat_count }
import ../channel { Channel, Echo, Inverse, InversePart }
import ../signal { Sample, max_echo_delay }
import ./arithmetic { median, squared }
import ./purpose { Purpose }

// A path's complex gain, where 1 is 2^20: the 256 samples that are added up, times their level.
pub data Gain { re: GainPart, im: GainPart }
pub type GainPart = Int where -(1 << 23) <= it <= 1 << 23
pub const gain_shift = 20

// The square of a Gain's magnitude.
pub type Power = Int where 1 <= it <= 1 << 47

// `gains` has the direct signal's, and then that of the echo at each delay.
pub data Fit { gains: [Gain; period], direct_power: Power, channel: Channel }

// The periods of the Frank sequence that follow the first.
pub type Repeats = [Sample; repeat_count * period]

// A click that got into the gains would damage every block that's decoded with them. But the
// periods differ only by noise, so a sample that's far from its twins in the others can be replaced
// by their median.
pub fn without_clicks(heard: [Sample]) -> Repeats {
  require heard.size == repeat_count * period

  var usual = [signal.silence; period]
  for at in 0..period {
    var i = [i16(0); repeat_count], q = [i16(0); repeat_count]
    for n in 0..repeat_count {
      (i[n], q[n]) = (heard[n * period + at].i, heard[n * period + at].q)
    }

    usual[at] = Sample { i: median(i), q: median(q) }
  }

  var misses: [SquaredDistance; repeat_count * period] = [0; repeat_count * period]
  for at, sample in heard { misses[at] = squared_distance(sample, usual[at % period]) }

  // That's four times as far as is usual, which Gaussian noise is in a few samples of 100,000.
  limit = 16 * median(misses)
  var repeats = [signal.silence; repeat_count * period]
  for at, sample in heard {
    repeats[at] = if misses[at] > limit { usual[at % period] } else { sample }
  }

  repeats
}

type SquaredDistance = Int where 0 <= it <= 1 << 33

fn squared_distance(a: Sample, b: Sample) -> SquaredDistance {
  squared(Int(a.i) - b.i) + squared(Int(a.q) - b.q)
}

// Returns none if there's no direct signal, or an echo is too strong.
pub fn fit(repeats: Repeats, purpose: Purpose) -> Fit? {
  var gains = [Gain { re: 0, im: 0 }; period]
  for delay in 0..period { gains[delay] = correlate(repeats, delay) }

  direct = gains[0]
  power = squared(direct.re) + squared(direct.im)
  if power == 0 { return none }

  var echoes = [Echo { re: 0, im: 0 }; max_echo_delay]
  for k in 0..max_echo_delay {
    echo = gains[k + 1]
    re = (echo.re * direct.re + echo.im * direct.im) * channel.echo_unity / power
    im = (echo.im * direct.re - echo.re * direct.im) * channel.echo_unity / power
    if max(re.abs(), im.abs()) >= purpose.max_echo * channel.echo_unity / 100 { return none }
    echoes[k] = Echo { re: i16(re), im: i16(im) }
  }

  one = channel.inverse_unity << gain_shift
  inverse = Inverse {
    re: try InversePart.of(direct.re * one / power),
    im: try InversePart.of(-direct.im * one / power),
  }

  Fit { gains, direct_power: power, channel: Channel { inverse, echoes } }
}

fn correlate(heard: Repeats, delay: Size) -> Gain {
  require delay < period

  var re = 0, im = 0
  for at, sample in heard {
    (c, s) = burst.frank((at + period - delay) % period)
    re += c * sample.i + s * sample.q
    im += c * sample.q - s * sample.i
  }

  Gain { re, im }
}

// One axis of a sample of the burst, which is never more than twice the level.
pub type Sent = Int where -(1 << 13) <= it <= 1 << 13

pub fn Gain.apply(self, i: Sent, q: Sent) -> (Int, Int) {
  claim result.0.abs() <= 1 << 37 and result.1.abs() <= 1 << 37

  (@re * i - @im * q, @re * q + @im * i)
}
