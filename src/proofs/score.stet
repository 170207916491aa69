// Why it's enough to score each distance between two groups once.
part of score

proof fn repeats(line: [Tick], entry: Int, now: Int) {
  require line.size > 0
  claim singing(line, entry, now + line.size) == singing(line, entry, now)
}

// Starting a tick later moves the window over the loop by one.
proof fn window_slides(what: Measure, line: [Tick], a: Int, b: Int, ticks: Int) {
  require ticks >= 0
  decreases ticks
  claim range_list(0, ticks).sum(now => amount_at(what, line, a + 1, b + 1, now))
      + amount_at(what, line, a, b, ticks - 1)
    == range_list(0, ticks).sum(now => amount_at(what, line, a, b, now))
      + amount_at(what, line, a, b, -1)

  if ticks > 0 { window_slides(what, line, a, b, ticks - 1) }
}

// Delaying both groups equally doesn't change what they hear.
proof fn delay_is_ignored(what: Measure, line: [Tick], a: Int, b: Int, delay: Int) {
  require delay >= 0
  decreases delay
  claim heard(what, line, a + delay, b + delay) == heard(what, line, a, b)

  if delay > 0 and line.size > 0 {
    delay_is_ignored(what, line, a, b, delay - 1)
    window_slides(what, line, a + delay - 1, b + delay - 1, line.size)

    // For both groups, the tick that leaves the window is the same as the one that enters it.
    repeats(line, a + delay - 1, -1)
    repeats(line, b + delay - 1, -1)
  }
}

proof fn earlier_groups_shift(what: Measure, line: [Tick], gap: Int, group: Int, count: Int) {
  require gap >= 0, count >= 0
  decreases count
  claim range_list(0, count + 1).sum(earlier => heard(what, line, earlier * gap, (group + 1) * gap))
    == range_list(0, count).sum(earlier => heard(what, line, earlier * gap, group * gap))
      + heard(what, line, 0, (group + 1) * gap)

  if count > 0 {
    earlier_groups_shift(what, line, gap, group, count - 1)
    delay_is_ignored(what, line, (count - 1) * gap, group * gap, gap)
  }
}

proof fn one_more_group(what: Measure, line: [Tick], gap: Int, group: Int) {
  require gap >= 0, group >= 0
  claim heard_with_earlier(what, line, gap, group + 1)
    == heard_with_earlier(what, line, gap, group) + heard(what, line, 0, (group + 1) * gap)

  earlier_groups_shift(what, line, gap, group, group)
}

// The total for the pairs that are fewer than `limit` groups apart.
pub spec fn by_distance(what: Measure, line: [Tick], gap: Int, groups: Int, limit: Int) -> Int {
  if limit <= 1 { return 0 }
  apart = limit - 1
  by_distance(what, line, gap, groups, apart) + (groups - apart) * heard(what, line, 0, apart * gap)
}

proof fn one_more_pair_at_each_distance(
  what: Measure,
  line: [Tick],
  gap: Int,
  groups: Int,
  limit: Int,
) {
  require gap >= 0, limit >= 1
  decreases limit
  claim by_distance(what, line, gap, groups + 1, limit)
    == by_distance(what, line, gap, groups, limit) + heard_with_earlier(what, line, gap, limit - 1)

  if limit > 1 {
    one_more_pair_at_each_distance(what, line, gap, groups, limit - 1)
    one_more_group(what, line, gap, limit - 2)
  }
}

pub proof fn distances_cover_every_pair(what: Measure, line: [Tick], gap: Int, groups: Int) {
  require gap >= 0, groups >= 0
  decreases groups
  claim by_distance(what, line, gap, groups, groups) == every_pair(what, line, gap, groups)

  if groups > 0 {
    distances_cover_every_pair(what, line, gap, groups - 1)
    one_more_pair_at_each_distance(what, line, gap, groups - 1, groups)
  }
}

// A later group can be placed by the earlier group's tick in the tune, whatever turn they're on.
pub proof fn seen_from_earlier(line: [Tick], entry: Int, lag: Int, now: Int) {
  require line.size > 0
  claim singing(line, entry + lag, now) == singing(line, lag, (now - entry).floor_mod(line.size))
}
