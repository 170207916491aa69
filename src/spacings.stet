// Rates every entry spacing, and puts them in order.
part proofs/spacings

import ./score { Groups, Measure, Round, Spacing, Tick }
import ./tune { Tune, ticks_per_beat }

// `together` is how long pairs of groups both sing, in ticks added up over the pairs. The next two
// say how much of that clashes, and how much is on the same note or its octave.
pub data Blend {
  together: Int = 0,
  clashing: Int = 0,
  in_unison: Int = 0,
  has_two_always_in_unison: Bool = false,
}

pub data Rating { round: Round, score: Int, blend: Blend, is_whole_bars: Bool }

// This is also true of groups that never sing together.
fn Blend.is_mostly_unison(self) -> Bool {
  claim result == (2 * @in_unison >= @together)

  @in_unison >= @together - @in_unison
}

// Unison never clashes, and nor does taking turns, but neither makes a round.
pub type NoHarmony = never_together | mostly_unison | two_always_in_unison

// The first reason that fits, or none if the groups make real harmony.
pub fn Blend.why_no_harmony(self) -> NoHarmony? {
  if @is_mostly_unison() {
    return if @together == 0 { :never_together } else { :mostly_unison }
  }

  if @has_two_always_in_unison { :two_always_in_unison } else { none }
}

pub fn Blend.has_harmony(self) -> Bool { @why_no_harmony() is none }

// The total over every pair of groups, for one whole turn of the loop.
pub spec fn measured(what: Measure, line: [Tick], round: Round) -> Int {
  score.every_pair(what, line, round.spacing * ticks_per_beat, round.groups)
}

pub spec fn is_blend_of(line: [Tick], round: Round, found: Blend) -> Bool {
  found.together == measured(:together, line, round)
    and found.clashing == measured(:clashing, line, round)
    and found.in_unison == measured(:in_unison, line, round)
    and found.has_two_always_in_unison == not no_two_always_in_unison(line, round)
}

// They're on the same note, octaves aside, or both resting.
pub spec fn is_alike(one: Tick, other: Tick) -> Bool {
  match (one.key, other.key) {
    (some(a), some(b)) => score.semitones_apart(a, b) == 0
    (none, none) => true
    else => false
  }
}

// The groups that enter at these ticks are alike at every moment of the loop.
pub spec fn always_in_unison(line: [Tick], entry: Int, later_entry: Int) -> Bool {
  every now in 0..line.size {
    is_alike(score.singing(line, entry, now), score.singing(line, later_entry, now))
  }
}

pub spec fn no_two_always_in_unison(line: [Tick], round: Round) -> Bool {
  gap = round.spacing * ticks_per_beat
  every later in 1..round.groups {
    every earlier in 0..later { not always_in_unison(line, earlier * gap, later * gap) }
  }
}

// Real harmony, as README.md defines it: pairs of groups are on different notes for more than half
// of the time that they both sing, and no two groups are always in unison.
//
// It's opaque so that the prover only looks inside as a last resort. The proofs of the repairs just
// pass this fact along, and if it's unfolded, the search for `best_repair`'s runs out of time.
pub spec fn makes_harmony(line: [Tick], round: Round) -> Bool {
  opaque
  2 * measured(:in_unison, line, round) < measured(:together, line, round)
    and no_two_always_in_unison(line, round)
}

// The widest spacing that brings the last group in before the first has finished, or 0 if there's
// none.
pub fn widest(tune_ticks: Size, groups: Groups) -> Size {
  claim every spacing: Spacing {
    (spacing <= result) == ((groups - 1) * spacing * ticks_per_beat < tune_ticks)
  }

  max(tune_ticks - 1, 0) / ((groups - 1) * ticks_per_beat)
}

// The blend of two groups, one of them `lag` ticks behind the other.
fn pair_blend(line: [Tick], lag: Int) -> Blend {
  claim result.together == score.heard(:together, line, 0, lag)
  claim result.clashing == score.heard(:clashing, line, 0, lag)
  claim result.in_unison == score.heard(:in_unison, line, 0, lag)

  var found = Blend {}
  for tick, leader in line {
    invariant found.together
      == range_list(0, tick).sum(now => score.amount_at(:together, line, 0, lag, now))
    invariant found.clashing
      == range_list(0, tick).sum(now => score.amount_at(:clashing, line, 0, lag, now))
    invariant found.in_unison
      == range_list(0, tick).sum(now => score.amount_at(:in_unison, line, 0, lag, now))

    (some(a), some(b)) = (leader.key, score.behind(line, tick, lag).key) else continue
    found.together += 1
    interval = score.interval(a, b)
    if interval.harshness > 0 { found.clashing += 1 }
    if interval is :unison { found.in_unison += 1 }
  }

  found
}

// Whether a group that's `lag` ticks behind another is always in unison with it.
fn is_always_in_unison(line: [Tick], lag: Int) -> Bool {
  claim result == always_in_unison(line, 0, lag)

  for tick, leader in line {
    invariant every now in 0..tick {
      is_alike(score.singing(line, 0, now), score.singing(line, lag, now))
    }

    follower = score.behind(line, tick, lag)
    if leader.key.map(key => key % 12) != follower.key.map(key => key % 12) { return false }
  }

  true
}

// Pairs that are equally far apart hear the same, so it's enough to try those with the first group.
fn has_two_always_in_unison(line: [Tick], round: Round) -> Bool {
  claim result == not no_two_always_in_unison(line, round)

  spec gap = round.spacing * ticks_per_beat
  for group in 1..round.groups {
    if is_always_in_unison(line, round.entry(group)) { return true }
  }

  proof first_group_stands_for_all(line, gap, round.groups)
  false
}

pub fn blend(line: [Tick], round: Round) -> Blend {
  claim is_blend_of(line, round, result)

  spec gap = round.spacing * ticks_per_beat
  var found = Blend { has_two_always_in_unison: has_two_always_in_unison(line, round) }
  for apart in 1..round.groups {
    invariant found.together == score.by_distance(:together, line, gap, round.groups, apart)
    invariant found.clashing == score.by_distance(:clashing, line, gap, round.groups, apart)
    invariant found.in_unison == score.by_distance(:in_unison, line, gap, round.groups, apart)

    pairs = round.groups - apart
    pair = pair_blend(line, round.entry(apart))
    found.together += pairs * pair.together
    found.clashing += pairs * pair.clashing
    found.in_unison += pairs * pair.in_unison
  }

  // For each measure, counting the pairs by their distance is the same as counting them one by one.
  proof score.distances_cover_every_pair(:together, line, gap, round.groups)
  proof score.distances_cover_every_pair(:clashing, line, gap, round.groups)
  proof score.distances_cover_every_pair(:in_unison, line, gap, round.groups)
  found
}

// Returns a rating for each spacing, best first. It's empty if the tune is too short for so many
// groups.
pub fn ranked(song: Tune, groups: Groups) -> List<Rating> {
  claim result.size == widest(song.ticks(), groups)
  claim every spacing in 1..=result.size {
    any rating in result { rating.round.spacing == spacing }
  }

  claim every rating in result {
    rating.round.groups == groups and rating.score == score.of(song, rating.round)
  }

  claim every rating in result {
    is_blend_of(score.timeline(song), rating.round, rating.blend)
  }

  // Nothing that makes real harmony beats the first, and a spacing without it is only a last
  // resort.
  claim every rating in result {
    if result[0].blend.has_harmony() {
      not rating.blend.has_harmony() or result[0].score <= rating.score
    } else {
      not rating.blend.has_harmony() and result[0].score <= rating.score
    }
  }

  // That's true of what the groups really sing, whatever the ratings say.
  claim every spacing: Spacing {
    other = Round { groups, spacing }
    if spacing <= result.size and makes_harmony(score.timeline(song), other) {
      makes_harmony(score.timeline(song), result[0].round)
        and score.of(song, result[0].round) <= score.of(song, other)
    }
  }

  line = score.timeline(song)
  var ratings = List<Rating>()
  for spacing in 1..widest(line.size, groups) + 1 {
    round = Round { groups, spacing }
    ratings.push(Rating {
      round,
      score: score.total(line, round),
      blend: blend(line, round),
      is_whole_bars: spacing % song.meter.beats_per_bar == 0,
    })
  }

  // The sort is stable, so the narrower spacing wins a complete tie.
  ratings.sort_by(
    rating => (
      not rating.blend.has_harmony(),
      rating.score,
      not rating.is_whole_bars,
      rating.blend.in_unison,
    )
  )
  ratings
}
