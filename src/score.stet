// The clash score: what it costs for groups to sing a tune against delayed copies of itself.
//
// The tune is treated as a loop, as it is once every group has come in. So when one group starts
// again, its beginning is scored against the ending that the others are still singing.
import ./tune { Meter, Tune, ticks_per_beat }

pub type Groups = Int where 2 <= it <= 1 << 20

// The first group enters at once, and each of the others `spacing` beats after the one before it.
pub data Round { groups: Groups, spacing: Spacing }
pub type Spacing = Int where 1 <= it <= 1 << 32

// How many ticks after the first group this one enters. Groups are counted from 0.
pub fn Round.entry(self, group: Int) -> Int { group * @spacing * ticks_per_beat }

// The rows are in order of size, in semitones. Octaves are ignored, so a ninth counts as a second.
pub table Interval | title: Str      | harshness: u8 {
  unison           | "unison"        | 0
  minor_second     | "minor second"  | 3
  major_second     | "major second"  | 2
  minor_third      | "minor third"   | 0
  major_third      | "major third"   | 0
  fourth           | "fourth"        | 0
  tritone          | "tritone"       | 2
  fifth            | "fifth"         | 0
  minor_sixth      | "minor sixth"   | 0
  major_sixth      | "major sixth"   | 0
  minor_seventh    | "minor seventh" | 1
  major_seventh    | "major seventh" | 3
}

pub fn interval(key: u8, other: u8) -> Interval { Interval.all[(Int(key) - Int(other)).abs() % 12] }

// How much a clash stands out at a tick of the tune.
pub fn accent(meter: Meter, tick: Int) -> u8 {
  into_bar = meter.ticks_into_bar(tick)
  beat = into_bar / ticks_per_beat
  if into_bar % ticks_per_beat >= ticks_per_beat / 2 { return 1 }
  if beat == 0 { return 4 }

  // Bars of 6, 9 or 12 fall into threes, and other even bars of 4 or more into halves.
  beats = meter.beats_per_bar
  is_secondary = if beats % 3 == 0 { beat % 3 == 0 } else { beats > 2 and 2 * beat == beats }
  if is_secondary { 3 } else { 2 }
}

// What a singer is doing for one tick. `note` is an index into the tune's notes.
pub data Tick { note: Size, key: u8?, accent: u8 }

// The tune, with an item for each of its ticks.
pub fn timeline(song: Tune) -> List<Tick> {
  var line = List<Tick>()
  for index, note in song.notes {
    key = note.pitch.map(pitch => pitch.key())
    for _ in 0..note.ticks {
      line.push(Tick { note: index, key, accent: accent(song.meter, line.size) })
    }
  }

  line
}

// The cost of two singers' ticks sounding together. Each singer feels the beat from their own place
// in the tune, so if their bar lines differ, the stronger accent counts.
pub fn points(one: Tick, other: Tick) -> u16 {
  (some(key), some(other_key)) = (one.key, other.key) else return 0
  u16(interval(key, other_key).harshness) * u16(max(one.accent, other.accent))
}

// What a singer who is `lag` ticks behind the first group is doing at a tick of the loop.
pub fn behind(line: [Tick], tick: Int, lag: Int) -> Tick {
  require line.size > 0

  line[(tick - lag).floor_mod(line.size)]
}

// The score of two groups, one of them `lag` ticks behind the other, over one turn of the loop.
fn pair_score(line: [Tick], lag: Int) -> Int {
  var total = 0
  for tick, leader in line { total += points(leader, behind(line, tick, lag)) }
  total
}

// The score of every pair of groups, added up. It's 0 if nothing clashes.
pub fn total(line: [Tick], round: Round) -> Int {
  // Pairs that are equally far apart hear the same clashes. So each group clashes with the earlier
  // ones as the group before it did, and with the first group too.
  var sum = 0, with_earlier_groups = 0
  for group in 1..round.groups {
    with_earlier_groups += pair_score(line, round.entry(group))
    sum += with_earlier_groups
  }

  sum
}

pub fn of(song: Tune, round: Round) -> Int { total(timeline(song), round) }
