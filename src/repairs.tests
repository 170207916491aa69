import ./notation
import ./samples { Sample, Sound }

// Each repair as "index:new pitch".
fn changes(text: Str, spacing: score.Spacing, max_changes: Size = 9) -> List<Text> {
  suggest(notation.parse(text), Round { groups: 2, spacing }, max_changes)
    .map(repair => "{repair.note}:{repair.tune.notes[repair.note].name()}")
}

test "a tune with no clashes is left alone" { expect changes("C4 E4 G4 E4", 1) == [] }

test "the smallest move wins a tie, and a lock sends the repair to the other note" {
  expect changes("C4 E4 E4 F4", 2) == ["1:F4"]
  expect changes("C4 E4! E4 F4", 2) == ["3:E4"]
  expect changes("C4 E4! E4 F4!", 2) == []
}

test "a change that mends one voice and hurts another isn't made" {
  // The free E clashes with the D before it. As a D it would clash with the E after it, on a
  // stronger beat, and as a C with that D still.
  expect changes("E4! r D4! E4 | E4! r C4! r", 1) == []
  expect changes("E4! r D4! E4 | r r C4! r", 1) == ["3:D4"]
}

test "a clash at the wrap is repaired" { expect changes("C4:4! | G4:4! | B4:4", 4) == ["2:G4"] }

test "a note moves no further than a major third" {
  expect changes("C4! F#4 C#5! r", 1) == []
  expect changes("C4! F#4 A4! r", 1) == ["1:A4"]
}

test "the worst clash is repaired first, and the limit is kept" {
  expect changes("C4! r D4! r | D4 r E4 r", 4) == ["4:C4", "6:D4"]
  expect changes("C4! r D4! r | D4 r E4 r", 4, 1) == ["4:C4"]
  expect changes("C4! r D4! r | D4 r E4 r", 4, 0) == []
}

fn sound_of(note: tune.Note) -> Sound {
  Sound.all.first_where(sound => sound.name_in_tune == note.name())
    else panic("not a sample's pitch")
}

// The lowest model score that one allowed change can reach, or the present score if that's lower.
fn lowest_after_one_change(original: Sample, current: Sample) -> Int {
  var lowest = current.model_score()
  for at, note in original.notes {
    key = note.sound.key else continue
    if note.is_locked or current.notes[at] != note { continue }
    for other in original.notes {
      if other.sound.key is some(other_key) and (other_key - key).abs() <= 4 {
        lowest = min(lowest, current.with_sound(at, other.sound).model_score())
      }
    }
  }

  lowest
}

test "each repair is the best that the model can find, until none helps" (sample: Sample) {
  var current = sample
  for repair in suggest(sample.tune(), sample.round(), 99) {
    expect repair.score < current.model_score()
    expect repair.score == lowest_after_one_change(sample, current)
    expect not sample.notes[repair.note].is_locked
    current = current.with_sound(repair.note, sound_of(repair.tune.notes[repair.note]))
    expect repair.tune == current.tune() and repair.score == current.model_score()
  }

  expect lowest_after_one_change(sample, current) == current.model_score()
}
