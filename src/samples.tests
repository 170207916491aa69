// Small generated rounds, and a slow model of their score that's written from README.md's words.
import ./notation
import ./score { Round }
import ./tune { Note, Tune }

// With so few pitches, notes often meet in unison as well as in every kind of clash.
pub table Sound | name_in_tune: Str | key: Int? {
  c             | "C4"              | 60
  d             | "D4"              | 62
  e             | "E4"              | 64
  f             | "F4"              | 65
  g             | "G4"              | 67
  b             | "B4"              | 71
  high_d        | "D5"              | 74
  rest          | "r"               | none
}

pub table Span | beats: Str | ticks: Int {
  one          | "1"        | 24
  half         | "1/2"      | 12
  third        | "1/3"      | 8
  long         | "3"        | 72
}

pub data SampleNote { sound: Sound, span: Span, is_locked: Bool }

pub type SampleNotes = List<SampleNote>
  where it.size <= 11 and it.any(note => note.sound is not :rest)

pub type SampleGroups = Int where 2 <= it <= 4
pub type SampleSpacing = Int where 1 <= it <= 5

pub data Sample {
  notes: SampleNotes,
  has_pickup: Bool,
  is_waltz: Bool,
  groups: SampleGroups,
  spacing: SampleSpacing,
}

pub fn Sample.text(self) -> Text {
  @settings() + List.filled_by(@notes.size, index => @note_text(index)).join("")
}

fn Sample.settings(self) -> Text { "beats: {if @is_waltz { 3 } else { 4 }}\n" }

fn Sample.note_text(self, index: Size) -> Text {
  note = @notes[index]
  bar_line = if index == 0 and @has_one_beat_pickup() { "| " } else { "" }
  "{note.sound.name_in_tune}:{note.span.beats}{if note.is_locked { "!" } else { "" }} {bar_line}"
}

fn Sample.has_one_beat_pickup(self) -> Bool { @has_pickup and @notes[0].span is :one }

pub fn Sample.with_sound(self, at: Size, sound: Sound) -> Sample {
  notes = List.filled_by(@notes.size, i => if i == at {
    SampleNote { ..@notes[i], sound }
  } else {
    @notes[i]
  })

  Sample { ..self, notes }
}

pub fn Sample.tune(self) -> Tune { notation.parse(@text()) }
pub fn Sample.round(self) -> Round { Round { groups: @groups, spacing: @spacing } }

// What comes next in a tune with phrases.
pub type Mark = plain | phrase(PhraseSize) | first_again | latest_again
pub type PhraseSize = Int where 1 <= it <= 3

// `full` is `text` written out in full, and `first_sung` has an index for each of its notes.
pub data Marked { full: Sample, text: Text, first_sung: List<Size> }

// Each copy takes the place of as many of the sample's notes, so it's none if only rests are left.
pub fn Sample.marked(self, marks: [Mark]) -> Marked? {
  var first_sung = List<Size>(), phrases = List<(Size, Size)>(), text = @settings()
  for mark in marks + List.filled(@notes.size, Mark.plain) {
    at = first_sung.size
    if at == @notes.size { break }
    copied = if mark is :first_again { 0 } else { phrases.size - 1 }
    if mark is :phrase(size) {
      end = min(at + size, @notes.size)
      text += "[{"a".repeat(phrases.size + 1)} "
      for index in at..end {
        text += @note_text(index)
        first_sung.push(index)
      }

      text += "] "
      phrases.push((at, end))
    } else if mark is not :plain
        and phrases.get(copied) is some((start, end))
        and at + end - start <= @notes.size {
      text += "={"a".repeat(copied + 1)} "
      for index in start..end { first_sung.push(index) }
    } else {
      text += @note_text(at)
      first_sung.push(at)
    }
  }

  notes = try SampleNotes.of(first_sung.map(index => @notes[index]))
  Marked { full: Sample { ..self, notes }, text, first_sung }
}

pub fn Marked.tune(self) -> Tune { notation.parse(@text) }

// Gives this sound to a note and to all its copies.
pub fn Marked.with_sound(self, full: Sample, at: Size, sound: Sound) -> Sample {
  var changed = copy full
  for index, first in @first_sung {
    if first == @first_sung[at] { changed = changed.with_sound(index, sound) }
  }

  changed
}

// The same tune, with nothing to say where its phrases are.
pub fn unmarked(song: Tune) -> Tune {
  var plain = Tune()
  plain.meter = song.meter
  plain.tempo = song.tempo
  for note in song.notes { plain.add(Note { ..note, copy_of: none }) }
  plain
}

// A verse that's sung twice, perhaps with another last note. Few other tunes come near to having
// two groups always in unison.
pub data TwoVerses { verse: [Sound; 4], last: Sound? }

// Each has a spacing of half a verse or a third of one. It's none if there are only rests.
pub fn TwoVerses.sample(self, groups: SampleGroups) -> Sample? {
  verse = @verse[..if groups == 4 { 3 } else { 4 }]
  sounds = verse + verse[..verse.size - 1] + [@last else verse[verse.size - 1]]
  notes =
    try SampleNotes.of(sounds.map(sound => SampleNote { sound, span: :one, is_locked: false }))
  Sample {
    notes,
    has_pickup: false,
    is_waltz: false,
    groups,
    spacing: if groups == 4 { 1 } else { 2 },
  }
}

// The score, the ticks for which pairs of groups both sing, clash and are in unison, and whether
// any two are always in unison.
pub data Heard {
  score: Int = 0,
  together: Int = 0,
  clashing: Int = 0,
  in_unison: Int = 0,
  has_two_always_in_unison: Bool = false,
}

pub fn Heard.has_harmony(self) -> Bool {
  2 * @in_unison < @together and not @has_two_always_in_unison
}

pub fn Sample.model_score(self) -> Int { @listen(@spacing).score }

// Has every group sing the tune over and over, and listens to one turn once they've all come in.
pub fn Sample.listen(self, spacing: Int) -> Heard {
  var beat_weights: List<Int> = if @is_waltz { [4, 2, 2] } else { [4, 2, 3, 2] }
  if @has_one_beat_pickup() { beat_weights = [2] + beat_weights[..beat_weights.size - 1] }
  var once = List<(Int?, Int)>()
  for note in @notes {
    for _ in 0..note.span.ticks {
      weight = if once.size % 24 < 12 {
        beat_weights[once.size / 24 % beat_weights.size]
      } else {
        1
      }

      once.push((note.sound.key, weight))
    }
  }

  all_in = @groups * spacing * 24
  parts = List.filled_by(@groups, group => {
    var part = List.filled<(Int?, Int)>(group * spacing * 24, (none, 0))
    while part.size < all_in + once.size { part.extend(once) }
    part
  })

  tunes_heard =
    parts.map(part => part[all_in..all_in + once.size].map(((key, _)) => key.map(k => k % 12)))
  var heard = Heard { has_two_always_in_unison: Set.of(tunes_heard).size < @groups }
  for now in all_in..all_in + once.size {
    for later in 0..@groups {
      for earlier in 0..later {
        (some(a), a_weight) = parts[earlier][now] else continue
        (some(b), b_weight) = parts[later][now] else continue
        harshness = match (a - b).abs() % 12 {
          1 | 11 => 3
          2 | 6 => 2
          10 => 1
          else => 0
        }

        heard.score += max(a_weight, b_weight) * harshness
        heard.together += 1
        if harshness > 0 { heard.clashing += 1 }
        if a % 12 == b % 12 { heard.in_unison += 1 }
      }
    }
  }

  heard
}
