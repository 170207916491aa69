// Synthesizes one singer going once through the tune.
import math { tau }
import ./tune { Note, Tempo, Tune, ticks_per_beat }

pub const sample_rate = 44_100

// The strengths of the harmonics, for a soft "ooh". They add up to less than 1, so that no sample
// can be out of range.
const harmonics: List<F64> = [0.52, 0.24, 0.13, 0.06, 0.03]
const vibrato_hertz = 5.2
const vibrato_depth = 0.004  // As a share of the frequency.
const attack_samples = sample_rate / 50
const release_samples = sample_rate / 14

// This is rounded once, here, so that every length and every entry is an exact number of samples.
pub fn samples_per_tick(tempo: Tempo) -> Size {
  // A minute's worth of beats lasts a minute, to within half a sample for each tick.
  claim 2 * (result * tempo * ticks_per_beat - 60 * sample_rate).abs() <= tempo * ticks_per_beat

  ticks_per_minute = tempo * ticks_per_beat
  (60 * sample_rate + ticks_per_minute / 2) / ticks_per_minute
}

// The sample at which a note begins.
pub spec fn onset(song: Tune, index: Int) -> Int {
  require 0 <= index <= song.notes.size

  song.start(index) * samples_per_tick(song.tempo)
}

pub fn sing(song: Tune) -> List<i16> {
  claim result.size == song.ticks() * samples_per_tick(song.tempo)

  // Each note's sound fills exactly that note's place in the tune.
  claim every index, note in song.notes {
    if sound(note, song.tempo) returns its_sound {
      result[onset(song, index)..onset(song, index + 1)] == its_sound
    }
  }

  var samples = List<i16>()
  for index, note in song.notes {
    invariant samples.size == onset(song, index)
    invariant every earlier in 0..index {
      0 <= onset(song, earlier) <= onset(song, earlier + 1) <= samples.size
    }

    samples.append(sound(note, song.tempo))
  }

  samples
}

pub fn sound(note: Note, tempo: Tempo) -> List<i16> {
  claim result.size == note.ticks * samples_per_tick(tempo)
  claim if note.pitch is some(pitch) { result == tone(pitch.key(), result.size) }
  claim if note.pitch is none {
    every sample in result { sample == 0 }
  }

  count = note.ticks * samples_per_tick(tempo)
  match note.key() {
    some(key) => tone(key, count)
    none => List.filled(count, 0)
  }
}

fn tone(key: u8, count: Size) -> List<i16> {
  claim result.size == count

  hertz = 440.0 * 2.0.pow((F64(key) - 69.0) / 12.0)

  // A harmonic above half the sample rate would fold back as a wrong note.
  audible = harmonics.first_items((F64(sample_rate / 2) / hertz).to_int_clamped(0, harmonics.size))

  var samples = List<i16>(), phase = 0.0
  for at in 0..count {
    var wave = 0.0
    for index, strength in audible { wave += strength * (F64(index + 1) * phase).sin() }
    level = (32767.0 * wave * loudness(at, count)).to_int() else panic("a sample is finite")
    samples.push(i16(level))

    wobble = vibrato_depth * (tau * vibrato_hertz * F64(at) / F64(sample_rate)).sin()
    phase += tau * hertz * (1.0 + wobble) / F64(sample_rate)
  }

  samples
}

// Each note fades in and out within its own length, so that nothing clicks and repeated notes can
// be told apart.
fn loudness(at: Size, count: Size) -> F64 {
  rising = F64(at) / F64(min(attack_samples, count / 4))
  falling = F64(count - 1 - at) / F64(min(release_samples, count / 3))
  min(1.0, min(rising, falling))
}
