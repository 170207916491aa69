// The clash score: what it costs for groups to sing a tune against delayed copies of itself.
//
// The tune is treated as a loop, as it is once every group has come in. So when one group starts
// again, its beginning is scored against the ending that the others are still singing.
part proofs/score

import ./tune { Meter, Tune, ticks_per_beat }

// This is far beyond any camp. It keeps the mixer's sums in range.
pub const max_groups = 1_000_000

pub type Groups = Int where 2 <= it <= max_groups

// The first group enters at once, and each of the others `spacing` beats after the one before it.
pub data Round { groups: Groups, spacing: Spacing }
pub type Spacing = Int where 1 <= it <= 1_000_000_000

// How many ticks after the first group this one enters. Groups are counted from 0.
pub fn Round.entry(self, group: Int) -> Int { group * @spacing * ticks_per_beat }

// The rows are in order of size, in semitones. Octaves are ignored, so a ninth counts as a second.
pub table Interval | title: Str      | harshness: u8 {
  unison           | "unison"        | 0
  minor_second     | "minor second"  | 3
  major_second     | "major second"  | 2
  minor_third      | "minor third"   | 0
  major_third      | "major third"   | 0
  fourth           | "fourth"        | 0
  tritone          | "tritone"       | 2
  fifth            | "fifth"         | 0
  minor_sixth      | "minor sixth"   | 0
  major_sixth      | "major sixth"   | 0
  minor_seventh    | "minor seventh" | 1
  major_seventh    | "major seventh" | 3
}

pub spec fn semitones_apart(a: Int, b: Int) -> Int { (a - b).abs() % 12 }

// README.md's table of intervals.
pub spec fn harshness(a: Int, b: Int) -> Int {
  match semitones_apart(a, b) {
    1 | 11 => 3
    2 | 6 => 2
    10 => 1
    else => 0
  }
}

pub fn interval(key: u8, other: u8) -> Interval {
  claim Int(result) == semitones_apart(key, other) and result.harshness == harshness(key, other)

  Interval.all[(Int(key) - Int(other)).abs() % 12]
}

// README.md's table of places in the bar, with NOTES.md's rule for longer bars.
pub spec fn weight(meter: Meter, tick: Int) -> Int {
  half_beat = (tick - meter.pickup).floor_mod(24 * meter.beats_per_bar) / 12
  if half_beat % 2 == 1 { return 1 }
  if half_beat == 0 { return 4 }
  if meter.beats_per_bar % 3 == 0 {
    return if half_beat % 6 == 0 { 3 } else { 2 }
  }

  if meter.beats_per_bar >= 4 and half_beat == meter.beats_per_bar { 3 } else { 2 }
}

// How much a clash stands out at a tick of the tune.
pub fn accent(meter: Meter, tick: Int) -> u8 {
  claim 1 <= result <= 4
  claim result == weight(meter, tick)

  into_bar = meter.ticks_into_bar(tick)
  beat = into_bar / ticks_per_beat
  if into_bar % ticks_per_beat >= ticks_per_beat / 2 { return 1 }
  if beat == 0 { return 4 }

  // Bars of 6, 9 or 12 fall into threes, and other even bars of 4 or more into halves.
  beats = meter.beats_per_bar
  is_secondary = if beats % 3 == 0 { beat % 3 == 0 } else { beats > 2 and 2 * beat == beats }
  if is_secondary { 3 } else { 2 }
}

// What a singer is doing for one tick. `note` is an index into the tune's notes.
pub data Tick { note: Size, key: u8?, accent: u8 }

pub spec fn is_tick_of(song: Tune, at: Size, tick: Tick) -> Bool {
  tick.note < song.notes.size
    and song.start(tick.note) <= at < song.start(tick.note) + song.notes[tick.note].ticks
    and tick.key == song.notes[tick.note].key()
    and tick.accent == weight(song.meter, at)
}

// The tune, with an item for each of its ticks.
pub fn timeline(song: Tune) -> List<Tick> {
  claim result.size == song.notes.sum(note => note.ticks)

  // Each tick belongs to the note that's sung then, and has that note's pitch.
  claim every at, tick in result { is_tick_of(song, at, tick) }

  var line = List<Tick>()
  for index, note in song.notes {
    for held in 0..note.ticks {
      invariant line.size == song.start(index) + held

      line.push(Tick { note: index, key: note.key(), accent: accent(song.meter, line.size) })
    }
  }

  line
}

pub spec fn is_dissonant(a: Int, b: Int) -> Bool { (a - b).abs() % 12 is 1 | 2 | 6 | 10 | 11 }

// The cost of two singers' ticks sounding together. Each singer feels the beat from their own place
// in the tune, so if their bar lines differ, the stronger accent counts.
pub spec fn cost(one: Tick, other: Tick) -> Int {
  (some(a), some(b)) = (one.key, other.key) else return 0
  harshness(a, b) * max(one.accent, other.accent)
}

pub fn points(one: Tick, other: Tick) -> u16 {
  claim result == cost(one, other)

  // Seconds, sevenths and the tritone cost something on any beat, and nothing else does.
  claim if one.accent > 0 {
    (result > 0) == (one.key is some(a) and other.key is some(b) and is_dissonant(a, b))
  }

  (some(key), some(other_key)) = (one.key, other.key) else return 0
  u16(interval(key, other_key).harshness) * u16(max(one.accent, other.accent))
}

// What a singer who is `lag` ticks behind the first group is doing at a tick of the loop.
pub fn behind(line: [Tick], tick: Int, lag: Int) -> Tick {
  require line.size > 0

  line[(tick - lag).floor_mod(line.size)]
}

// What can be added up over the pairs of groups: the score, or the ticks for which both sing, for
// which they clash, or for which they're on the same note or its octave.
pub type Measure = points | together | clashing | in_unison

pub spec fn amount(what: Measure, one: Tick, other: Tick) -> Int {
  (some(a), some(b)) = (one.key, other.key) else return 0
  match what {
    :points => cost(one, other)
    :together => 1
    :clashing => if is_dissonant(a, b) { 1 } else { 0 }
    :in_unison => if semitones_apart(a, b) == 0 { 1 } else { 0 }
  }
}

// These define the totals, and are never run. `singing` is what a group that entered at `entry` is
// doing at the time `now`, and `heard` is two groups' amount over one whole turn of the loop.
pub spec fn singing(line: [Tick], entry: Int, now: Int) -> Tick {
  require line.size > 0

  line[(now - entry).floor_mod(line.size)]
}

pub spec fn amount_at(what: Measure, line: [Tick], entry: Int, later_entry: Int, now: Int) -> Int {
  if line.size == 0 {
    0
  } else {
    amount(what, singing(line, entry, now), singing(line, later_entry, now))
  }
}

pub spec fn heard(what: Measure, line: [Tick], entry: Int, later_entry: Int) -> Int {
  range_list(0, line.size).sum(now => amount_at(what, line, entry, later_entry, now))
}

pub spec fn heard_with_earlier(what: Measure, line: [Tick], gap: Int, group: Int) -> Int {
  range_list(0, group).sum(earlier => heard(what, line, earlier * gap, group * gap))
}

pub spec fn every_pair(what: Measure, line: [Tick], gap: Int, groups: Int) -> Int {
  range_list(0, groups).sum(group => heard_with_earlier(what, line, gap, group))
}

// The score of two groups, one of them `lag` ticks behind the other, over one turn of the loop.
fn pair_score(line: [Tick], lag: Int) -> Int {
  claim result == heard(:points, line, 0, lag)

  var total = 0
  for tick, leader in line {
    invariant total == range_list(0, tick).sum(now => amount_at(:points, line, 0, lag, now))

    total += points(leader, behind(line, tick, lag))
  }

  total
}

// The score of every pair of groups, added up. It's 0 if nothing clashes.
pub fn total(line: [Tick], round: Round) -> Int {
  claim result == every_pair(:points, line, round.spacing * ticks_per_beat, round.groups)

  spec gap = round.spacing * ticks_per_beat

  // Pairs that are equally far apart hear the same clashes. So each group clashes with the earlier
  // ones as the group before it did, and with the first group too.
  var sum = 0, with_earlier_groups = 0
  for group in 1..round.groups {
    invariant with_earlier_groups == heard_with_earlier(:points, line, gap, group - 1)

    proof one_more_group(:points, line, gap, group - 1)
    with_earlier_groups += pair_score(line, round.entry(group))
    sum += with_earlier_groups
  }

  sum
}

pub fn of(song: Tune, round: Round) -> Int {
  claim result == every_pair(:points, timeline(song), round.spacing * ticks_per_beat, round.groups)

  total(timeline(song), round)
}
