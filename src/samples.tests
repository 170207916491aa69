// Small generated rounds, and a slow model of their score that's written from README.md's words.
import ./notation
import ./score { Round }
import ./tune { Tune }

// With so few pitches, notes often meet in unison as well as in every kind of clash.
pub table Sound | name_in_tune: Str | key: Int? {
  c             | "C4"              | 60
  d             | "D4"              | 62
  e             | "E4"              | 64
  f             | "F4"              | 65
  g             | "G4"              | 67
  b             | "B4"              | 71
  high_d        | "D5"              | 74
  rest          | "r"               | none
}

pub table Span | beats: Str | ticks: Int {
  one          | "1"        | 24
  half         | "1/2"      | 12
  third        | "1/3"      | 8
  long         | "3"        | 72
}

pub data SampleNote { sound: Sound, span: Span, is_locked: Bool }
pub type SampleNotes = List<SampleNote> where it.size <= 10
pub type SampleGroups = Int where 2 <= it <= 4
pub type SampleSpacing = Int where 1 <= it <= 5

pub data Sample {
  after_first: SampleNotes,
  is_waltz: Bool,
  groups: SampleGroups,
  spacing: SampleSpacing,
}

// Every sample opens with a one-beat pickup, so that it has something to sing.
pub fn Sample.notes(self) -> List<SampleNote> {
  [SampleNote { sound: :g, span: :one, is_locked: false }] + @after_first
}

pub fn Sample.text(self) -> Text {
  words = @after_first.map(note => {
    "{note.sound.name_in_tune}:{note.span.beats}{if note.is_locked { "!" } else { "" }}"
  })

  "beats: {if @is_waltz { 3 } else { 4 }}\nG4 | {words.join(" ")}"
}

pub fn Sample.tune(self) -> Tune { notation.parse(@text()) }
pub fn Sample.round(self) -> Round { Round { groups: @groups, spacing: @spacing } }

// Has every group sing the tune over and over, and listens to one turn once they've all come in.
pub fn Sample.model_score(self) -> Int {
  beat_weights: List<Int> = if @is_waltz { [2, 4, 2] } else { [2, 4, 2, 3] }
  var once = List<(Int?, Int)>()
  for note in @notes() {
    for _ in 0..note.span.ticks {
      weight = if once.size % 24 < 12 {
        beat_weights[once.size / 24 % beat_weights.size]
      } else {
        1
      }

      once.push((note.sound.key, weight))
    }
  }

  all_in = @groups * @spacing * 24
  parts = List.filled_by(@groups, group => {
    var part = List.filled<(Int?, Int)>(group * @spacing * 24, (none, 0))
    while part.size < all_in + once.size { part.extend(once) }
    part
  })

  var total = 0
  for now in all_in..all_in + once.size {
    for later in 0..@groups {
      for earlier in 0..later {
        (some(a), a_weight) = parts[earlier][now] else continue
        (some(b), b_weight) = parts[later][now] else continue
        total += max(a_weight, b_weight) * match (a - b).abs() % 12 {
          1 | 11 => 3
          2 | 6 => 2
          10 => 1
          else => 0
        }
      }
    }
  }

  total
}
