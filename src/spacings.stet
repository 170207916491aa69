// Rates every entry spacing, and puts them in order.
import ./score { Groups, Round, Spacing, Tick }
import ./tune { Tune, ticks_per_beat }

// `together` is how long pairs of groups both sing, in ticks added up over the pairs. The other
// fields say how much of that clashes, and how much is on the same note or its octave.
pub data Blend { together: Int = 0, clashing: Int = 0, in_unison: Int = 0 }

pub data Rating { round: Round, score: Int, blend: Blend, is_whole_bars: Bool }

// Unison never clashes, and nor does taking turns, but neither makes a round.
pub fn Blend.is_thin(self) -> Bool { @in_unison >= @together - @in_unison }

// The widest spacing that brings the last group in before the first has finished, or 0 if there's
// none.
pub fn widest(tune_ticks: Size, groups: Groups) -> Size {
  claim every spacing: Spacing {
    (spacing <= result) == ((groups - 1) * spacing * ticks_per_beat < tune_ticks)
  }

  max(tune_ticks - 1, 0) / ((groups - 1) * ticks_per_beat)
}

pub fn blend(line: [Tick], round: Round) -> Blend {
  var found = Blend {}
  for apart in 1..round.groups {
    pairs = round.groups - apart
    for tick, leader in line {
      (some(a), some(b)) =
        (leader.key, score.behind(line, tick, round.entry(apart)).key) else continue
      found.together += pairs
      interval = score.interval(a, b)
      if interval.harshness > 0 { found.clashing += pairs }
      if interval is :unison { found.in_unison += pairs }
    }
  }

  found
}

// Returns a rating for each spacing, best first. It's empty if the tune is too short for so many
// groups.
pub fn ranked(song: Tune, groups: Groups) -> List<Rating> {
  claim result.size == widest(song.ticks(), groups)
  claim every spacing in 1..=result.size {
    any rating in result { rating.round.spacing == spacing }
  }

  claim every rating in result {
    rating.round.groups == groups and rating.score == score.of(song, rating.round)
  }

  // Nothing that makes real harmony beats the first, and a thin spacing is only a last resort.
  claim every rating in result {
    if result[0].blend.is_thin() {
      rating.blend.is_thin() and result[0].score <= rating.score
    } else {
      rating.blend.is_thin() or result[0].score <= rating.score
    }
  }

  line = score.timeline(song)
  var ratings = List<Rating>()
  for spacing in 1..widest(line.size, groups) + 1 {
    round = Round { groups, spacing }
    ratings.push(Rating {
      round,
      score: score.total(line, round),
      blend: blend(line, round),
      is_whole_bars: spacing % song.meter.beats_per_bar == 0,
    })
  }

  // The sort is stable, so the narrower spacing wins a complete tie.
  ratings.sort_by(
    rating => (
      rating.blend.is_thin(),
      rating.score,
      not rating.is_whole_bars,
      rating.blend.in_unison,
    )
  )
  ratings
}
