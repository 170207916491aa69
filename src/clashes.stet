// Breaks the clash score down into the pairs of notes that cause it.
import ./score { Interval, Round, Tick }
import ./tune { Tune, ticks_per_beat }

// Where one of the two singers is when a clash begins.
pub data Place { note: Size, tick: Size }

// Two notes that clash for a stretch of time. Every pair of groups whose numbers differ by `apart`
// hears it, and `points` is what it costs for all of those pairs.
pub data Clash {
  apart: Int,
  ahead: Place,
  behind: Place,
  ticks: Int,
  interval: Interval,
  points: Int,
}

// Whether the group ahead has started again, while the one behind is still finishing.
pub fn Clash.is_at_wrap(self) -> Bool { @behind.tick > @ahead.tick }

fn Clash.continues(self, ahead: Place, behind: Place) -> Bool {
  @ahead.note == ahead.note and @behind.note == behind.note and @ahead.tick + @ticks == ahead.tick
}

fn between(line: [Tick], round: Round, apart: Int) -> List<Clash> {
  require 0 < apart < round.groups
  claim result.sum(clash => clash.points)
    == (round.groups - apart) * score.heard(line, 0, apart * (round.spacing * ticks_per_beat))

  lag = round.entry(apart)
  pairs = round.groups - apart
  var found = List<Clash>()
  for tick, leader in line {
    invariant found.sum(clash => clash.points)
      == pairs * range_list(0, tick).sum(now => score.cost_at(line, 0, lag, now))

    follower_tick = (tick - lag).floor_mod(line.size)
    follower = line[follower_tick]
    points = pairs * score.points(leader, follower)
    (some(a), some(b)) = (leader.key, follower.key) else continue
    if points == 0 { continue }

    ahead = Place { note: leader.note, tick }
    behind = Place { note: follower.note, tick: follower_tick }
    if edit found.last() is some(clash) and clash.continues(ahead, behind) {
      clash.ticks += 1
      clash.points += points
    } else {
      found.push(Clash { apart, ahead, behind, ticks: 1, interval: score.interval(a, b), points })
    }
  }

  found
}

// Returns every clash, worst first.
pub fn find(song: Tune, round: Round) -> List<Clash> {
  // The list accounts for the whole score, so no clash is left off it.
  claim result.sum(clash => clash.points) == score.of(song, round)

  line = score.timeline(song)
  spec gap = round.spacing * ticks_per_beat
  var found = List<Clash>()
  for apart in 1..round.groups {
    invariant found.sum(clash => clash.points) == score.by_distance(line, gap, round.groups, apart)

    found.append(between(line, round, apart))
  }

  proof score.distances_cover_every_pair(line, gap, round.groups)
  found.sort_by(clash => -clash.points)
  found
}
