// Synthesizes one singer going once through the tune.
import math { tau }
import ./tune { Tempo, Tune, ticks_per_beat }

pub const sample_rate = 44_100

// The strengths of the harmonics, for a soft "ooh". They add up to less than 1, so that no sample
// can be out of range.
const harmonics: List<F64> = [0.52, 0.24, 0.13, 0.06, 0.03]
const vibrato_hertz = 5.2
const vibrato_depth = 0.004  // As a share of the frequency.
const attack_samples = sample_rate / 50
const release_samples = sample_rate / 14

// This is rounded once, here, so that every length and every entry is an exact number of samples.
pub fn samples_per_tick(tempo: Tempo) -> Size {
  ticks_per_minute = tempo * ticks_per_beat
  (60 * sample_rate + ticks_per_minute / 2) / ticks_per_minute
}

pub fn sing(song: Tune) -> List<i16> {
  var samples = List<i16>()
  for note in song.notes {
    count = note.ticks * samples_per_tick(song.tempo)
    match note.key() {
      some(key) => samples.append(tone(key, count))
      none => samples.grow_by(count, 0)
    }
  }

  samples
}

fn tone(key: u8, count: Size) -> List<i16> {
  hertz = 440.0 * 2.0.pow((F64(key) - 69.0) / 12.0)

  // A harmonic above half the sample rate would fold back as a wrong note.
  audible = harmonics.first_items((F64(sample_rate / 2) / hertz).to_int_clamped(0, harmonics.size))

  var samples = List<i16>(), phase = 0.0
  for at in 0..count {
    var wave = 0.0
    for index, strength in audible { wave += strength * (F64(index + 1) * phase).sin() }
    level = (32767.0 * wave * loudness(at, count)).to_int() else panic("a sample is finite")
    samples.push(i16(level))

    wobble = vibrato_depth * (tau * vibrato_hertz * F64(at) / F64(sample_rate)).sin()
    phase += tau * hertz * (1.0 + wobble) / F64(sample_rate)
  }

  samples
}

// Each note fades in and out within its own length, so that nothing clicks and repeated notes can
// be told apart.
fn loudness(at: Size, count: Size) -> F64 {
  rising = F64(at) / F64(min(attack_samples, count / 4))
  falling = F64(count - 1 - at) / F64(min(release_samples, count / 3))
  min(1.0, min(rising, falling))
}
