// A tune: its notes, its phrases, and the bars that they fall in.

// Time is counted in ticks. 24 divides into both eighths and thirds of a beat.
pub const ticks_per_beat = 24
pub const max_note_beats = 1000

pub type Length = Int where 1 <= it <= max_note_beats * ticks_per_beat
pub type BeatsPerBar = Int where 1 <= it <= 64
pub type Tempo = Int where 10 <= it <= 1000
pub type Octave = Int where 0 <= it <= 8

pub table Letter | semitones: u8 {
  c              | 0
  d              | 2
  e              | 4
  f              | 5
  g              | 7
  a              | 9
  b              | 11
}

pub table Accidental | sign: Str | semitones: i8 {
  natural            | ""        | 0
  sharp              | "#"       | 1
  flat               | "b"       | -1
}

// A pitch keeps its spelling, so that a B flat is never shown as an A sharp.
pub data Pitch { letter: Letter, accidental: Accidental, octave: Octave }

// The pitch's key on a keyboard, numbered as in MIDI, where middle C is 60.
pub fn Pitch.key(self) -> u8 {
  u8(12 * (@octave + 1) + Int(@letter.semitones) + Int(@accidental.semitones))
}

pub fn Pitch.name(self) -> Text { "{@letter.name.upper_ascii()}{@accidental.sign}{@octave}" }

// A note with no pitch is a rest. In a copy of a phrase, `copy_of` is the index at which the note
// is first sung.
pub data Note { pitch: Pitch?, ticks: Length, is_locked: Bool = false, copy_of: Size? = none }

pub fn Note.key(self) -> u8? { @pitch.map(pitch => pitch.key()) }

pub fn Note.name(self) -> Text { @pitch.map(pitch => pitch.name()) else "r" }

// `pickup` is the number of ticks before the first full bar.
pub data Meter { beats_per_bar: BeatsPerBar = 4, pickup: Size = 0 }

// A phrase is first sung at the notes `start..end`.
pub data Phrase { name: Text, start: Size, end: Size }

// `notes` is the tune written out in full, with every copy of a phrase.
pub type Tune {
  pub readonly notes: List<Note> = [],
  pub readonly phrases: List<Phrase> = [],
  pub meter: Meter = Meter {},
  pub tempo: Tempo = 100,
}
  // A copy always has the pitch, length and lock of its note, which is earlier and isn't a copy.
  claim every at, note in @notes {
    if note.copy_of is some(first) {
      first < at and @notes[first] == Note { ..note, copy_of: none }
    }
  }

  claim @phrases.size > 0 or every note in @notes { note.copy_of is none }

Tune is Equal

pub fn Tune.new() -> Tune { Tune {} }

pub fn Tune.add(edit self, note: Note) {
  require note.copy_of is none

  @notes.push(note)
}

// Makes a phrase of the notes from `start` on.
pub fn Tune.add_phrase(edit self, name: Str, start: Size) {
  @phrases.push(Phrase { name, start, end: @notes.size })
}

pub fn Tune.add_copy(edit self, first: Size) {
  require @phrases.size > 0 and first < @notes.size and @notes[first].copy_of is none

  @notes.push(Note { ..@notes[first], copy_of: first })
}

// Changes a note along with all its copies.
pub fn with_pitch(take song: Tune, at: Size, pitch: Pitch) -> Tune {
  require at < song.notes.size and song.notes[at].copy_of is none
  claim result.meter == old song.meter and result.tempo == old song.tempo
  claim result.phrases == old song.phrases
  claim result.notes.size == old song.notes.size and every i, note in old song.notes {
    result.notes[i] == if i == at or note.copy_of == at { Note { ..note, pitch } } else { note }
  }

  song.notes[at].pitch = pitch
  if song.phrases.is_empty() { return song }  // The search for repairs calls this very often.
  for edit note in song.notes {
    if note.copy_of == at { note.pitch = pitch }
  }

  song
}

pub fn Tune.ticks(self) -> Int { @notes.sum(note => note.ticks) }

// The tick at which a note begins.
pub spec fn Tune.start(self, index: Int) -> Int {
  require 0 <= index <= @notes.size

  @notes[..index].sum(note => note.ticks)
}

pub fn Meter.bar_ticks(self) -> Int { @beats_per_bar * ticks_per_beat }

// How far into its bar a tick of the tune is. A pickup is the end of a bar.
pub fn Meter.ticks_into_bar(self, tick: Int) -> Int { (tick - @pickup).floor_mod(@bar_ticks()) }

test "middle C is key 60, and an accidental can cross into another octave" {
  expect Pitch { letter: :c, accidental: :natural, octave: 4 }.key() == 60
  expect Pitch { letter: :c, accidental: :flat, octave: 4 }.key() == 59
  expect Pitch { letter: :b, accidental: :sharp, octave: 8 }.key() == 120
}

// Every claim about pitches takes `Pitch.key` on trust, so this tries them all.
test "each pitch has its key on a keyboard" {
  var key = 12
  for octave in 0..=8 {
    for name in "c.d.ef.g.a.b".chars {
      if Letter.from_name("{name}") is some(letter) {
        expect Pitch { letter, accidental: :natural, octave }.key() == key
        expect Pitch { letter, accidental: :sharp, octave }.key() == key + 1
        expect Pitch { letter, accidental: :flat, octave }.key() == key - 1
      }

      key += 1
    }
  }
}
