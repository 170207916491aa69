// Why it's enough to compare each group with the first, to find two that are always in unison.
part of spacings

proof fn unison_ignores_delay(line: [Tick], entry: Int, lag: Int) {
  require always_in_unison(line, entry, entry + lag)
  claim always_in_unison(line, 0, lag)

  prove every tick in 0..line.size {
    is_alike(score.singing(line, 0, tick), score.singing(line, lag, tick))
  } by {
    now = (tick + entry).floor_mod(line.size)
    prove (now - entry).floor_mod(line.size) == tick
    score.seen_from_earlier(line, entry, lag, now)
  }
}

proof fn first_group_stands_for_all(line: [Tick], gap: Int, groups: Int) {
  require every later in 1..groups { not always_in_unison(line, 0, later * gap) }
  claim every later in 1..groups {
    every earlier in 0..later { not always_in_unison(line, earlier * gap, later * gap) }
  } by {
    apart = later - earlier
    if always_in_unison(line, earlier * gap, later * gap) {
      unison_ignores_delay(line, earlier * gap, apart * gap)
    }
  }
}
