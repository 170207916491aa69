import ./notation
import ./samples { Sample }

test "a clash at the wrap is listed once, for as long as it lasts" {
  found = find(notation.parse("C4:4 | G4:4 | B4:4"), Round { groups: 2, spacing: 4 })
  expect found == [
    Clash {
      apart: 1,
      ahead: Place { note: 0, tick: 0 },
      behind: Place { note: 2, tick: 192 },
      ticks: 96,
      interval: :major_seventh,
      points: 540,
    },
  ]
  expect found[0].is_at_wrap()
}

test "groups that aren't neighbors clash too, and the worst clash comes first" {
  found = find(notation.parse("C4:4 | G4:4 | B4:4"), Round { groups: 3, spacing: 4 })
  expect found.map(clash => (clash.apart, clash.points, clash.is_at_wrap()))
    == [(1, 1080, true), (2, 540, false)]
}

test "two long notes that meet twice in a turn make two clashes" {
  found = find(notation.parse("C4:4 | D4:4"), Round { groups: 2, spacing: 1 })
  expect found.map(clash => (clash.ahead.tick, clash.behind.tick, clash.ticks))
    == [(0, 168, 24), (96, 72, 24)]
}

test "each clash names two notes that really sound together" (sample: Sample) {
  notes = sample.notes
  start = List.filled_by(notes.size + 1, index => notes[..index].sum(note => note.span.ticks))
  found = find(sample.tune(), sample.round())
  expect found.sum(clash => clash.points) == sample.model_score()

  for clash in found {
    lag = clash.apart * sample.spacing * 24
    expect (clash.behind.tick + lag) % start[notes.size] == clash.ahead.tick
    for place in [clash.ahead, clash.behind] {
      expect start[place.note] <= place.tick and place.tick + clash.ticks <= start[place.note + 1]
    }

    expect notes[clash.ahead.note].sound.key is some(a)
      and notes[clash.behind.note].sound.key is some(b)
      and (a - b).abs() % 12 == Int(clash.interval)
  }
}
