// Returns how strong this frequency is in the first quarter of a second.
fn strength(wave: [F32], hertz: F64) -> F64 {
  var x = 0.0, y = 0.0
  for i in 0..8000 {
    angle = tau * hertz * F64(i) / 32_000.0
    x += F64(wave[i]) * angle.cos()
    y += F64(wave[i]) * angle.sin()
  }

  x.hypot(y)
}

test "a chime is in tune" {
  wave = samples(Chime { pitch: 81, voice: each(:music_box, :bell, :harp) })
  for semitone_away in [830.6, 932.3] {
    expect strength(wave, 880.0) > 10.0 * strength(wave, semitone_away)
  }
}

test "a chime is audible, has room to overlap others, and starts and ends in silence" {
  wave = samples(Chime { pitch: 72, voice: each(:music_box, :bell, :harp, :knock) })
  expect wave.any(sample => sample > 0.15) and wave.all(sample => sample.abs() < 0.5)
  expect wave[0] == 0.0 and wave[wave.size - 1] == 0.0
}
