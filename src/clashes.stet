// Breaks the clash score down into the pairs of notes that cause it.
import ./score { Interval, Round, Tick }
import ./tune { Tune, ticks_per_beat }

// Where one of the two singers is when a clash begins.
pub data Place { note: Size, tick: Size }

// Two notes that clash for a stretch of time. Every pair of groups whose numbers differ by `apart`
// hears it, and `points` is what it costs for all of those pairs.
pub data Clash {
  apart: Int,
  ahead: Place,
  behind: Place,
  ticks: Int,
  interval: Interval,
  points: Int,
}

// Whether the group ahead has started again, while the one behind is still finishing.
pub fn Clash.is_at_wrap(self) -> Bool { @behind.tick > @ahead.tick }

fn Clash.continues(self, ahead: Place, behind: Place) -> Bool {
  @ahead.note == ahead.note and @behind.note == behind.note and @ahead.tick + @ticks == ahead.tick
}

// How many ticks separate two groups whose numbers differ by `apart`.
pub spec fn lag_of(round: Round, apart: Int) -> Int { apart * (round.spacing * ticks_per_beat) }

// Whether a clash is going on when the group ahead is at the tick `now` of the tune.
pub spec fn Clash.covers(self, apart: Int, now: Int) -> Bool {
  @apart == apart and @ahead.tick <= now < @ahead.tick + @ticks
}

// Whether the two groups clash at `now`, on the very notes that the clash names.
pub spec fn is_sounding(line: [Tick], lag: Int, clash: Clash, now: Int) -> Bool {
  0 <= now < line.size
    and line[now].note == clash.ahead.note
    and score.singing(line, lag, now).note == clash.behind.note
    and score.amount_at(:points, line, 0, lag, now) > 0
}

// The clash begins at the two places that it names, and not before, with the interval that it
// names.
pub spec fn begins_as_named(line: [Tick], lag: Int, clash: Clash) -> Bool {
  clash.ahead.tick < line.size
    and clash.behind.tick == (clash.ahead.tick - lag).floor_mod(line.size)
    and not is_sounding(line, lag, clash, clash.ahead.tick - 1)
    and line[clash.ahead.tick].key is some(a)
    and line[clash.behind.tick].key is some(b)
    and Int(clash.interval) == score.semitones_apart(a, b)
}

pub spec fn lasts_as_named(line: [Tick], lag: Int, clash: Clash) -> Bool {
  clash.ticks > 0 and every now in clash.ahead.tick..clash.ahead.tick + clash.ticks {
    is_sounding(line, lag, clash, now)
  }
}

// What a pair of groups pays for the ticks before `end`.
pub spec fn cost_before(line: [Tick], lag: Int, end: Int) -> Int {
  range_list(0, end).sum(now => score.amount_at(:points, line, 0, lag, now))
}

pub spec fn costs_as_named(line: [Tick], lag: Int, pairs: Int, clash: Clash) -> Bool {
  clash.points
    == pairs * cost_before(line, lag, clash.ahead.tick + clash.ticks)
      - pairs * cost_before(line, lag, clash.ahead.tick)
}

pub spec fn is_true(line: [Tick], round: Round, clash: Clash) -> Bool {
  lag = lag_of(round, clash.apart)
  0 < clash.apart < round.groups
    and begins_as_named(line, lag, clash)
    and lasts_as_named(line, lag, clash)
    and costs_as_named(line, lag, round.groups - clash.apart, clash)
}

pub spec fn times_listed(found: [Clash], apart: Int, now: Int) -> Int {
  found.count(clash => clash.covers(apart, now))
}

pub spec fn times_heard(line: [Tick], lag: Int, now: Int) -> Int {
  if score.amount_at(:points, line, 0, lag, now) > 0 { 1 } else { 0 }
}

fn between(line: [Tick], round: Round, apart: Int) -> List<Clash> {
  require 0 < apart < round.groups
  claim every clash in result { clash.apart == apart and is_true(line, round, clash) }
  claim every now in 0..line.size {
    times_listed(result, apart, now) == times_heard(line, lag_of(round, apart), now)
  }

  claim result.sum(clash => clash.points)
    == (round.groups - apart)
      * score.heard(:points, line, 0, apart * (round.spacing * ticks_per_beat))

  lag = round.entry(apart)
  pairs = round.groups - apart
  var found = List<Clash>()
  for tick, leader in line {
    invariant found.sum(clash => clash.points) == pairs * cost_before(line, lag, tick)
    invariant every clash in found {
      clash.apart == apart and clash.ahead.tick + clash.ticks <= tick
    }

    invariant every clash in found { begins_as_named(line, lag, clash) }
    invariant every clash in found { lasts_as_named(line, lag, clash) }

    // The points are kept up to date as a clash grows, so they are right wherever it ends.
    invariant every clash in found { costs_as_named(line, lag, pairs, clash) }
    invariant every now in 0..tick {
      times_listed(found, apart, now) == times_heard(line, lag, now)
    }

    invariant if tick > 0 and score.amount_at(:points, line, 0, lag, tick - 1) > 0 {
      found.last() is some(clash) and clash.ahead.tick + clash.ticks == tick
    }

    follower_tick = (tick - lag).floor_mod(line.size)
    follower = line[follower_tick]
    points = pairs * score.points(leader, follower)
    prove score.points(leader, follower) == score.amount_at(:points, line, 0, lag, tick)
    prove (points > 0) == (score.amount_at(:points, line, 0, lag, tick) > 0)
    prove cost_before(line, lag, tick + 1)
      == cost_before(line, lag, tick) + score.amount_at(:points, line, 0, lag, tick)
    prove pairs * cost_before(line, lag, tick + 1) == pairs * cost_before(line, lag, tick) + points
    (some(a), some(b)) = (leader.key, follower.key) else continue
    if points == 0 { continue }

    ahead = Place { note: leader.note, tick }
    behind = Place { note: follower.note, tick: follower_tick }
    if edit found.last() is some(clash) and clash.continues(ahead, behind) {
      clash.ticks += 1
      clash.points += points
    } else {
      found.push(Clash { apart, ahead, behind, ticks: 1, interval: score.interval(a, b), points })
    }
  }

  found
}

pub spec fn is_place_in(song: Tune, place: Place) -> Bool {
  place.note < song.notes.size
    and song.start(place.note) <= place.tick < song.start(place.note) + song.notes[place.note].ticks
}

// Someone who looks up the two places in the tune finds the notes, and they do clash.
pub spec fn can_be_looked_up(song: Tune, clash: Clash) -> Bool {
  is_place_in(song, clash.ahead)
    and is_place_in(song, clash.behind)
    and song.notes[clash.ahead.note].key() is some(a)
    and song.notes[clash.behind.note].key() is some(b)
    and score.is_dissonant(a, b)
}

// Returns every clash, worst first.
pub fn find(song: Tune, round: Round) -> List<Clash> {
  // The list accounts for the whole score, so no clash is left off it.
  claim result.sum(clash => clash.points) == score.of(song, round)

  // Each clash names the right groups, notes, places, length, interval and points.
  claim every clash in result { is_true(score.timeline(song), round, clash) }
  claim every clash in result { can_be_looked_up(song, clash) }

  // Each tick at which two groups clash is listed exactly once, and no other tick is listed.
  claim every apart in 1..round.groups {
    every now in 0..song.ticks() {
      times_listed(result, apart, now)
        == times_heard(score.timeline(song), lag_of(round, apart), now)
    }
  }

  claim every i in 1..result.size { result[i - 1].points >= result[i].points }

  line = score.timeline(song)
  spec gap = round.spacing * ticks_per_beat
  var found = List<Clash>()
  for apart in 1..round.groups {
    invariant found.sum(clash => clash.points)
      == score.by_distance(:points, line, gap, round.groups, apart)
    invariant every clash in found { clash.apart < apart and is_true(line, round, clash) }
    invariant every nearer in 1..apart {
      every now in 0..line.size {
        times_listed(found, nearer, now) == times_heard(line, lag_of(round, nearer), now)
      }
    }

    found.append(between(line, round, apart))
  }

  proof score.distances_cover_every_pair(:points, line, gap, round.groups)
  found.sort_by(clash => -clash.points)
  found
}

// Whenever any two groups sing a second, a seventh or a tritone, on any turn of the loop, a clash
// on the list covers that moment and names their two notes.
pub proof fn no_clash_is_missed(song: Tune, round: Round, earlier: Size, later: Size, now: Int) {
  require song.ticks() > 0, earlier < later < round.groups

  spec line = score.timeline(song)
  spec one = score.singing(line, lag_of(round, earlier), now)
  spec other = score.singing(line, lag_of(round, later), now)
  spec tick = (now - lag_of(round, earlier)).floor_mod(line.size)
  claim if one.key is some(a) and other.key is some(b) and score.is_dissonant(a, b) {
    any clash in find(song, round) {
      clash.covers(later - earlier, tick)
        and clash.ahead.note == one.note
        and clash.behind.note == other.note
    }
  }

  spec lag = lag_of(round, later - earlier)
  prove lag == lag_of(round, later) - lag_of(round, earlier)
  score.seen_from_earlier(line, lag_of(round, earlier), lag, now)
  prove one == line[tick] and other == score.singing(line, lag, tick)
  prove one.accent > 0
  if one.key is some(a) and other.key is some(b) and score.is_dissonant(a, b) {
    prove score.amount_at(:points, line, 0, lag, tick) > 0
    prove times_listed(find(song, round), later - earlier, tick) == 1
    prove every clash in find(song, round) {
      if clash.covers(later - earlier, tick) { is_sounding(line, lag, clash, tick) }
    }
  }
}

// A clash is marked as a wrap just when the group behind is still on its previous turn.
pub proof fn wraps_are_marked(line: [Tick], round: Round, clash: Clash) {
  require is_true(line, round, clash), lag_of(round, clash.apart) < line.size
  claim clash.is_at_wrap() == (clash.ahead.tick < lag_of(round, clash.apart))
}
