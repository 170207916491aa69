import ./notation
import ./report
import ./samples { Heard, Sample, TwoVerses }

const row_your_boat: [u8] = embed "../tunes/row-your-boat.txt"

fn order(text: Str, groups: Groups) -> List<Int> {
  ranked(notation.parse(text), groups).map(rating => Int(rating.round.spacing))
}

test "the last group has to come in before the first has finished" {
  expect order("C4:6", 3).sorted() == [1, 2]
  expect order("C4:6.5", 3).sorted() == [1, 2, 3]
  expect order("C4 E4", 3) == []
}

test "a known round works best at its traditional spacing of two bars" {
  expect order(row_your_boat.utf8_lossy(), 4)[0] == 4
}

test "a spacing that is all in unison comes last, though it has no clashes" {
  last = ranked(notation.parse("C4 D4 E4 F4 | C4 D4 E4 F4"), 2)[6]
  expect last.round.spacing == 4 and last.score == 0 and not last.blend.has_harmony()
}

test "a spacing at which the groups only take turns comes last" {
  expect order("C4:2 r:3 D4 r:6", 2)[..4].sorted() == [4, 5, 7, 8]
}

test "among equal scores, whole bars win, and then the narrower spacing" {
  expect order("beats: 2\nC4 E4 | G4 C4 | E4 G4", 2) == [2, 4, 1, 5, 3]
}

test "no spacing with real harmony beats the best one" (sample: Sample) {
  ratings = ranked(sample.tune(), sample.groups)
  best = ratings.first() else return
  for spacing in 1..=ratings.size {
    heard = sample.listen(spacing)
    expect not heard.has_harmony() or best.score <= heard.score
  }
}

test "at the best spacing, no two groups are always in unison, if that can be" (verses: TwoVerses) {
  sample = verses.sample(each(3, 4)) else return
  ratings = ranked(sample.tune(), sample.groups)
  if ratings.any(rating => sample.listen(rating.round.spacing).has_harmony()) {
    expect not sample.listen(ratings[0].round.spacing).has_two_always_in_unison
  }
}

test "every spacing has the model's score and blend, in NOTES.md's order" (sample: Sample) {
  ticks = sample.notes.sum(note => note.span.ticks)
  var expected = List<(Int, Heard)>(), spacing = 1
  while (sample.groups - 1) * spacing * 24 < ticks {
    expected.push((spacing, sample.listen(spacing)))
    spacing += 1
  }

  bar = if sample.is_waltz { 3 } else { 4 }
  expected.sort_by(((beats, heard)) => {
    (not heard.has_harmony(), heard.score, beats % bar != 0, heard.in_unison, beats)
  })

  expect ranked(sample.tune(), sample.groups)
      .map(rating => (Int(rating.round.spacing), as_heard(rating)))
    == expected
}

fn as_heard(rating: Rating) -> Heard {
  Blend { together, clashing, in_unison, has_two_always_in_unison } = rating.blend
  Heard { score: rating.score, together, clashing, in_unison, has_two_always_in_unison }
}

test "exactly half in unison isn't real harmony, and a tick less is" {
  expect not Blend { together: 48, in_unison: 24 }.has_harmony()
  expect Blend { together: 48, in_unison: 23 }.has_harmony()
}

test "of the reasons for no real harmony, the first that fits is given" {
  (together, in_unison, reason) = each(
    (0, 0, NoHarmony.never_together),
    (48, 24, NoHarmony.mostly_unison),
    (48, 23, NoHarmony.two_always_in_unison),
  )
  expect Blend { together, in_unison, has_two_always_in_unison: true }.why_no_harmony() == reason
}

test "the blend adds up every pair of groups, and leaves out rests" {
  line = score.timeline(notation.parse("C4 C5 D4 r"))

  // Two pairs are a beat apart, and meet on C-C and C-D. One is two apart, and meets on C-D twice.
  expect blend(line, Round { groups: 3, spacing: 1 })
    == Blend { together: 6 * 24, clashing: 4 * 24, in_unison: 2 * 24 }
}

test "two groups are always in unison only if they also rest together" {
  round = Round { groups: 3, spacing: 2 }
  (second_verse, is_in_unison) = each(
    ("C4 D4 r G4", true),
    ("B#4:1/2 C3:1/2 D5 r:1/3 r:2/3 G4!", true),
    ("C4 D4 E4 G4", false),
    ("C4 D4 r G4:23/24 r:1/24", false),
    ("C4 D4 r G4:23/24 A4:1/24", false),
  )
  line = score.timeline(notation.parse("C4 D4 r G4 {second_verse}"))
  expect blend(line, round).has_two_always_in_unison == is_in_unison
}

test "the hint about whole bars passes over two groups always in unison" {
  song = notation.parse("beats: 2\nC4 E4 | G4 r | C4 E4 | G4 r")
  ratings = ranked(song, 3)
  expect ratings.map(rating => (Int(rating.round.spacing), rating.blend.has_two_always_in_unison))
    == [(1, false), (3, false), (2, true)]
  expect not ratings[2].blend.is_mostly_unison()
  expect not report.ranking(song, ratings, ratings[0].round).contains("Whole bars")
}
