// Makes the sound of a chime, as a sum of sine waves that fade at different rates.
import math { tau }
import ./music { Chime, Voice }

pub const sample_rate = 32_000

// A partial's frequency is `ratio` times the note's. It fades to about a third in `fade` seconds.
data Partial { ratio: F64, level: F64, fade: F64 }

fn Partial.new(ratio: F64, level: F64, fade: F64) -> Partial { Partial { ratio, level, fade } }

// Metal rings at ratios that aren't whole. Two partials that are nearly in tune make a shimmer.
fn partials(voice: Voice) -> List<Partial> {
  match voice {
    :music_box => [
      Partial(1.0, 0.3, 0.55), Partial(2.0, 0.04, 0.3), Partial(4.0, 0.05, 0.09),
      Partial(6.27, 0.04, 0.03),
    ]
    :bell => [
      Partial(1.0, 0.2, 0.7), Partial(1.005, 0.07, 0.7), Partial(2.0, 0.07, 0.5),
      Partial(2.76, 0.06, 0.22), Partial(5.4, 0.03, 0.08),
    ]
    :harp => [Partial(1.0, 0.15, 0.8), Partial(2.0, 0.08, 0.45), Partial(3.0, 0.04, 0.25)]
    :knock => [Partial(1.0, 0.3, 0.04), Partial(2.3, 0.15, 0.02)]
  }
}

fn frequency(pitch: Int) -> F64 { 440.0 * 2.0.pow(F64(pitch - 69) / 12.0) }

pub fn samples(chime: Chime) -> List<F32> {
  var wave = List.filled(2 * sample_rate, 0.0)
  for partial in partials(chime.voice) { add_partial(edit wave, partial, frequency(chime.pitch)) }
  List.filled_by(wave.size, i => F32(wave[i] * taper(i, wave.size)))
}

// Turning a shrinking arrow a little for each sample is much quicker than calling sin and exp.
fn add_partial(edit wave: [F64], partial: Partial, hertz: F64) {
  turn = tau * hertz * partial.ratio / F64(sample_rate)
  shrink = (-1.0 / (partial.fade * F64(sample_rate))).exp()
  (cosine, sine) = (shrink * turn.cos(), shrink * turn.sin())
  var x = partial.level, y = 0.0
  for edit sample in wave {
    sample += y
    (x, y) = (x * cosine - y * sine, x * sine + y * cosine)
  }
}

// A sound that starts or stops abruptly clicks.
fn taper(index: Int, size: Int) -> F64 {
  min(F64(index) / 80.0, 1.0) * min(F64(size - 1 - index) / 20_000.0, 1.0)
}
