import ./notation
import ./samples { Sample }

fn score_of(text: Str, groups: Groups, spacing: Spacing) -> Int {
  of(notation.parse(text), Round { groups, spacing })
}

fn beat_accents(beats_per_bar: tune.BeatsPerBar) -> List<u8> {
  List.filled_by(beats_per_bar, beat => accent(Meter { beats_per_bar }, beat * ticks_per_beat))
}

test beat_accents {
  2 => [4, 2]
  3 => [4, 2, 2]
  4 => [4, 2, 3, 2]
  5 => [4, 2, 2, 2, 2]
  6 => [4, 2, 2, 3, 2, 2]
  9 => [4, 2, 2, 3, 2, 2, 3, 2, 2]
}

test "the notes of one chord never clash" {
  expect score_of("C4 E4 G4 C5 | G4:2 r E4", each(2, 3, 4), each(1, 2)) == 0
}

test "a clash costs most on the downbeat, and least off the beat" {
  // Each group sings C against D once in a turn, for half a beat: 2 * 12 ticks * 2 * the accent.
  expect score_of("C4:.5 r:3.5 | D4:.5 r:3.5", 2, 4) == 48 * 4
  expect score_of("r C4:.5 r:2.5 | r D4:.5 r:2.5", 2, 4) == 48 * 2
  expect score_of("r:.5 C4:.5 r:3 | r:.5 D4:.5 r:3", 2, 4) == 48
}

test "a clash that only happens where the tune wraps around is counted" {
  // B only meets C when the first group has started again.
  expect score_of("C4:4 | G4:4 | B4:4", 2, 4) == 3 * 12 * (4 + 2 + 3 + 2 + 4 * 1)
}

test "the score agrees with listening to every pair of groups" (sample: Sample) {
  expect of(sample.tune(), sample.round()) == sample.model_score()
}
