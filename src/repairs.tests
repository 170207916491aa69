import ./notation
import ./samples { Mark, Marked, Sample, Sound, TwoVerses, unmarked }

// Each repair as "index:new pitch".
fn changes(text: Str, spacing: score.Spacing, max_changes: Size = 9) -> List<Text> {
  suggest(notation.parse(text), Round { groups: 2, spacing }, max_changes).made
    .map(repair => "{repair.note}:{repair.tune.notes[repair.note].name()}")
}

test "a tune with no clashes is left alone" { expect changes("C4 E4 G4 E4", 1) == [] }

test "the smallest move wins a tie, and a lock sends the repair to the other note" {
  expect changes("C4:2 E4 E4:2 F4", 3) == ["1:F4"]
  expect changes("C4:2 E4! E4:2 F4", 3) == ["3:E4"]
  expect changes("C4:2 E4! E4:2 F4!", 3) == []
}

test "a change that mends one voice and hurts another isn't made" {
  // The free E clashes with the D before it. As a D it would clash with the E after it, on a
  // stronger beat, and as a C with that D still. The last bar keeps the round in harmony.
  expect changes("E4! r D4! E4 | E4! r C4! r | C4! E4! C4! r", 1) == []
  expect changes("E4! r D4! E4 | r r C4! r | C4! E4! C4! r", 1) == ["3:D4"]
}

test "a clash at the wrap is repaired" { expect changes("C4:4! | G4:4! | B4:4", 4) == ["2:G4"] }

test "a note moves no further than a major third" {
  expect changes("C4! F#4 C#5! r", 1) == []
  expect changes("C4! F#4 A4! r | C4! A4! C4! r", 1) == ["1:A4"]
}

test "a move of exactly a major third is allowed, and a fourth isn't" {
  expect changes("C4! B4 r r | G4! r r r", 1) == ["1:G4"]
  expect changes("C4! C#5 r r | G#4! r r r", 1) == []
}

test "the worst clash is repaired first, and the limit is kept" {
  text = "C4! r D4! C4:5! | D4 r E4 E4:5!"
  expect changes(text, 8) == ["4:C4", "6:D4"]
  expect changes(text, 8, 1) == ["4:C4"]
  expect changes(text, 8, 0) == []
}

test "a change that would leave the groups mostly in unison is passed over" {
  // Making the first note a D removes the same clash with a smaller move.
  expect changes("C4 F4 G4 D4 C4 G4 D4 C4", 3) == ["3:F4"]
}

test "nothing is skipped while the round is mostly unison, but harmony that's gained is kept" {
  expect changes("D4 C4 G4 C4 | D4 D4 C4 C4", 4) == ["1:D4"]

  // Half of this is in unison until the first change. Making the other D a C would go back to that.
  expect changes("C4 C4 D4 D4 | E4 E4", 1) == ["3:C4", "2:E4"]
}

test "a note is changed in every copy of its phrase, and that counts as one change" {
  song = notation.parse("[a A4 F4! A4 G4] | =a | E4 C4 C4 E4 | =a")
  [repair] = suggest(song, Round { groups: 2, spacing: 2 }, 1).made else panic("not one repair")
  expect repair.note == 3 and repair.score == 108
  expect repair.tune == notation.parse("[a A4 F4! A4 A4] | =a | E4 C4 C4 E4 | =a")
}

test "one copy is never changed alone, but a repeat that isn't marked may be" {
  expect changes("[a F4 A4 E4 A4] | E4 D4 F4 E4 | =a", 3) == []
  expect changes("[a F4 A4 E4 A4] | E4 D4 F4 E4 | F4 A4 E4 A4", 3) == ["2:F4"]
}

test "in a tie, a note stands where it's first sung" {
  // Moving both Ds is as good as moving both Es, and the note that's sung first is also sung last.
  expect changes("[a D4] [b E4] r r | =b =a r r | C4! G4! C4! G4! | C4! r:3", 1) == ["0:E4"]
  expect changes("[b E4] [a D4] r r | =a =b r r | C4! G4! C4! G4! | C4! r:3", 1) == ["0:D4"]
}

fn sound_of(note: tune.Note) -> Sound {
  Sound.all.first_where(sound => sound.name_in_tune == note.name())
    else panic("not a sample's pitch")
}

fn model_has_harmony(sample: Sample) -> Bool { sample.listen(sample.spacing).has_harmony() }

// `rank` is the new score, the size of the move and the index at which the note is first sung.
data Change { rank: (Int, Int, Int), is_skipped: Bool }

fn helpful_changes(marked: Marked, current: Sample) -> List<Change> {
  original = marked.full
  var found = List<Change>()
  for at, note in original.notes {
    key = note.sound.key else continue
    if note.is_locked or current.notes[at] != note { continue }
    for other in original.notes {
      if other.sound.key is some(other_key) and (other_key - key).abs() <= 4 {
        changed = marked.with_sound(current, at, other.sound)
        found.push(Change {
          rank: (changed.model_score(), (other_key - key).abs(), marked.first_sung[at]),
          is_skipped: model_has_harmony(current) and not model_has_harmony(changed),
        })
      }
    }
  }

  to_beat = current.model_score()
  found.filter(change => change.rank.0 < to_beat)
}

fn check_against_model(marked: Marked) {
  sample = marked.full
  var current = copy sample
  suggested = suggest(marked.tune(), sample.round(), 99)
  for repair in suggested.made {
    sound = sound_of(repair.tune.notes[repair.note])
    (some(from), some(to)) = (sample.notes[repair.note].sound.key, sound.key) else panic("a rest")
    expect repair.score < current.model_score()

    // Among equal scores, the smallest move wins, and then the earliest note.
    choices = helpful_changes(marked, current).filter(change => not change.is_skipped)
    expect choices.map(change => change.rank).min()
      == (repair.score, (to - from).abs(), Int(repair.note))
    expect not sample.notes[repair.note].is_locked
    current = marked.with_sound(current, repair.note, sound)
    expect unmarked(repair.tune) == current.tune() and repair.score == current.model_score()
    expect notation.parse(notation.write(repair.tune)) == repair.tune
  }

  left = helpful_changes(marked, current)
  expect left.all(change => change.is_skipped)
  expect suggested.stop == if left.is_empty() { :nothing_helps } else { :only_unison_helps }
}

test "each repair is the best that the model can find, until none helps" (sample: Sample) {
  check_against_model(sample.marked([]) else panic("nothing was replaced"))
}

test "with phrases, the model changes every copy too" (sample: Sample, marks: [Mark; 6]) {
  check_against_model(sample.marked(marks) else return)
}

test "the model agrees where a change could leave two groups always in unison" (verses: TwoVerses) {
  sample = verses.sample(each(3, 4)) else return
  check_against_model(sample.marked([]) else panic("nothing was replaced"))
}
