// Finds a few changes of pitch that lower the clash score.
//
// A change is made to the tune itself, and the whole round is scored again. So every group sings
// it, and a note that mends one clash is charged for any that it starts elsewhere. Unison never
// clashes, so the score alone would favor changes that ruin the round. Those are skipped.
//
// A note in a phrase is only ever changed along with all its copies, and is known by the index at
// which it's first sung.
import ./score { Round }
import ./spacings
import ./tune { Pitch, Tune, with_pitch }

const max_move = 4  // In semitones, which is a major third.

// `note` is the index of the note that changed. `tune` and `score` are as they stand after this
// repair and all the earlier ones.
pub data Repair { note: Size, tune: Tune, score: Int }

// Why no more repairs were made.
pub type Stop = at_limit | nothing_helps | only_unison_helps

pub data Suggestions { made: List<Repair>, stop: Stop }

// Rests stay rests, notes stay notes, and all of them keep their lengths and places in the bar.
pub spec fn has_same_rhythm(before: Tune, after: Tune) -> Bool {
  after.meter == before.meter
    and after.tempo == before.tempo
    and after.notes.size == before.notes.size
    and every i, note in before.notes {
      after.notes[i].ticks == note.ticks and (after.notes[i].pitch is none) == (note.pitch is none)
    }
}

pub spec fn keeps_locked_notes(before: Tune, after: Tune) -> Bool {
  after.notes.size == before.notes.size and every i, note in before.notes {
    if note.is_locked { after.notes[i] == note }
  }
}

pub spec fn has_same_phrases(before: Tune, after: Tune) -> Bool {
  after.phrases == before.phrases
    and after.notes.size == before.notes.size
    and every i, note in before.notes { after.notes[i].copy_of == note.copy_of }
}

// This note and every copy of it have changed, and no other note has.
pub spec fn changes_only(before: Tune, after: Tune, at: Size) -> Bool {
  after.notes.size == before.notes.size and every i, note in before.notes {
    (after.notes[i] != note) == (i == at or note.copy_of == at)
  }
}

pub spec fn uses_pitch(song: Tune, pitch: Pitch) -> Bool {
  any note in song.notes { note.pitch == pitch }
}

// A pitch that the tune already uses, and at most a major third from the note that was written.
pub spec fn is_small_change(original: Tune, at: Size, pitch: Pitch) -> Bool {
  at < original.notes.size
    and original.notes[at].pitch is some(written)
    and 1 <= (Int(pitch.key()) - Int(written.key())).abs() <= 4
    and uses_pitch(original, pitch)
}

pub spec fn stays_close(original: Tune, after: Tune) -> Bool {
  after.notes.size == original.notes.size and every at, note in after.notes {
    note == original.notes[at]
      or (note.pitch is some(pitch) and is_small_change(original, at, pitch))
  }
}

// The groups made real harmony before the change, and don't after it.
pub spec fn spoils_harmony(before: Tune, after: Tune, round: Round) -> Bool {
  spacings.makes_harmony(score.timeline(before), round)
    and not spacings.makes_harmony(score.timeline(after), round)
}

// The rule that the search is judged by. It shares nothing with `palette` or `allowed_move`.
pub spec fn is_allowed(original: Tune, current: Tune, at: Size, pitch: Pitch) -> Bool {
  is_small_change(original, at, pitch)
    and not original.notes[at].is_locked
    and original.notes[at].copy_of is none
    and at < current.notes.size
    and current.notes[at] == original.notes[at]
}

// The pitches that a repair may choose from. Keeping to the tune's own keeps it in its key, and in
// the singers' range.
fn palette(song: Tune) -> List<Pitch> {
  claim every pitch: Pitch { result.has(pitch) == uses_pitch(song, pitch) }

  var pitches = List<Pitch>()
  for note in song.notes {
    if note.pitch is some(pitch) { pitches.push_unique(pitch) }
  }

  pitches
}

fn distance(a: Pitch, b: Pitch) -> Int { (Int(a.key()) - Int(b.key())).abs() }

// How many semitones a note would move to reach this pitch, or none if that isn't allowed. A note
// that has been repaired is left alone, so that it can't creep away from the original.
fn allowed_move(original: Tune, current: Tune, at: Size, pitch: Pitch) -> Int? {
  note = try original.notes.get(at)
  if note.is_locked or note.copy_of is not none or current.notes.get(at) != note { return none }
  semitones = distance(try note.pitch, pitch)
  if 0 < semitones <= max_move { semitones } else { none }
}

// The score after giving a note this pitch is at least `floor`, or else that change isn't allowed
// or is skipped.
pub spec fn is_no_better(
  original: Tune,
  current: Tune,
  round: Round,
  at: Size,
  pitch: Pitch,
  floor: Int,
) -> Bool {
  not is_allowed(original, current, at, pitch)
    or score.of(with_pitch(current, at, pitch), round) >= floor
    or spoils_harmony(current, with_pitch(current, at, pitch), round)
}

// No allowed change to any of the first `count` notes scores below `floor`, unless it's skipped.
pub spec fn none_below(
  original: Tune,
  current: Tune,
  round: Round,
  count: Size,
  floor: Int,
) -> Bool {
  every at in 0..count {
    every pitch: Pitch { is_no_better(original, current, round, at, pitch, floor) }
  }
}

// This change is allowed and would lower the score, whether or not it's skipped.
pub spec fn helps(original: Tune, current: Tune, round: Round, at: Size, pitch: Pitch) -> Bool {
  is_allowed(original, current, at, pitch)
    and score.of(with_pitch(current, at, pitch), round) < score.of(current, round)
}

pub spec fn none_helps(original: Tune, current: Tune, round: Round, count: Size) -> Bool {
  every at in 0..count {
    every pitch: Pitch { not helps(original, current, round, at, pitch) }
  }
}

// No change is left to make, and `stop` says whether that's only because of those that are skipped.
pub spec fn is_stuck(original: Tune, current: Tune, round: Round, stop: Stop) -> Bool {
  stop is not :at_limit
    and none_below(original, current, round, original.notes.size, score.of(current, round))
    and (stop is :nothing_helps) == none_helps(original, current, round, original.notes.size)
}

fn has_harmony(song: Tune, round: Round) -> Bool {
  claim result == spacings.makes_harmony(score.timeline(song), round)

  spacings.blend(score.timeline(song), round).has_harmony()
}

type Search = found(Repair) | stuck(Stop)

// The single change that lowers the score most, of those that don't spoil the harmony. The smallest
// move wins a tie, and then the earliest note.
fn best_repair(original: Tune, current: Tune, round: Round) -> Search {
  require current.notes.size == original.notes.size
  claim if result is :found(repair) {
    is_step(original, current, repair, round)
      and none_below(original, current, round, current.notes.size, repair.score)
  }

  claim if result is :stuck(stop) { is_stuck(original, current, round, stop) }

  pitches = palette(original)
  had_harmony = has_harmony(current, round)
  var best = Search.stuck(:nothing_helps)
  var to_beat = score.of(current, round), best_move = 0
  for at in 0..current.notes.size {
    for tried, pitch in pitches {
      invariant if best is :found(repair) {
        is_step(original, current, repair, round) and repair.score == to_beat
      } else {
        best_move == 0 and to_beat == score.of(current, round)
      }

      invariant none_below(original, current, round, at, to_beat)
      invariant every earlier in pitches[..tried] {
        is_no_better(original, current, round, at, earlier, to_beat)
      }

      invariant if best is :stuck(stop) {
        match stop {
          :nothing_helps => none_helps(original, current, round, at)
            and every earlier in pitches[..tried] {
              not helps(original, current, round, at, earlier)
            }
          :only_unison_helps => not none_helps(original, current, round, current.notes.size)
          :at_limit => false
        }
      }

      move = allowed_move(original, current, at, pitch) else continue
      changed = with_pitch(current, at, pitch)
      new_score = score.of(changed, round)
      if new_score < to_beat or (new_score == to_beat and move < best_move) {
        // This costs as much as the score, so it's only asked of a change that would take the lead.
        if had_harmony and not has_harmony(changed, round) {
          if best is :stuck(_) { best = :stuck(:only_unison_helps) }
          continue
        }

        best = :found(Repair { note: at, tune: changed, score: new_score })
        to_beat = new_score
        best_move = move
      }
    }
  }

  best
}

pub spec fn is_allowed_repair(original: Tune, current: Tune, repair: Repair) -> Bool {
  repair.note < repair.tune.notes.size
    and repair.tune.notes[repair.note].pitch is some(pitch)
    and is_allowed(original, current, repair.note, pitch)
}

spec fn is_step(original: Tune, current: Tune, repair: Repair, round: Round) -> Bool {
  has_same_rhythm(current, repair.tune)
    and has_same_phrases(current, repair.tune)
    and changes_only(current, repair.tune, repair.note)
    and is_allowed_repair(original, current, repair)
    and repair.score == score.of(repair.tune, round)
    and repair.score < score.of(current, round)
    and not spoils_harmony(current, repair.tune, round)
}

// The tune after these repairs.
pub fn applied(song: Tune, repairs: [Repair]) -> Tune {
  claim result == (repairs.last()?.tune else song)

  if repairs.is_empty() { song } else { repairs[repairs.size - 1].tune }
}

// Makes the best change that it can, again and again, until none helps or there are enough.
pub fn suggest(song: Tune, round: Round, max_changes: Size) -> Suggestions {
  claim result.made.size <= max_changes
  claim every repair in result.made { has_same_rhythm(song, repair.tune) }
  claim every repair in result.made { keeps_locked_notes(song, repair.tune) }

  // Copies stay copies, so by Tune's own claim they stay alike.
  claim every repair in result.made { has_same_phrases(song, repair.tune) }

  // Each repair changes one note and its copies, reports its true score, and lowers the score.
  claim every i, repair in result.made {
    before = if i == 0 { song } else { result.made[i - 1].tune }
    changes_only(before, repair.tune, repair.note)
      and repair.score == score.of(repair.tune, round)
      and repair.score < score.of(before, round)
  }

  // Real harmony is never lost, whether the tune was written with it or an earlier repair made it.
  claim every repair in result.made { not spoils_harmony(song, repair.tune, round) }
  claim every i, repair in result.made {
    not spoils_harmony(if i == 0 { song } else { result.made[i - 1].tune }, repair.tune, round)
  }

  // Each is allowed, and no other allowed change would have done better without spoiling the
  // harmony.
  claim every i, repair in result.made {
    before = if i == 0 { song } else { result.made[i - 1].tune }
    is_allowed_repair(song, before, repair)
      and none_below(song, before, round, song.notes.size, repair.score)
  }

  claim every i, repair in result.made {
    every earlier in result.made[..i] { earlier.note != repair.note }
  }

  // However many repairs there are, no note ends up far from what was written.
  claim every repair in result.made { stays_close(song, repair.tune) }

  // It only stops short when every allowed change that would help is skipped, and it says why.
  claim (result.stop is :at_limit) == (result.made.size == max_changes)
  claim if result.made.size < max_changes {
    is_stuck(song, applied(song, result.made), round, result.stop)
  }

  var repairs = List<Repair>()
  while repairs.size < max_changes {
    invariant every i, made in repairs {
      before = if i == 0 { song } else { repairs[i - 1].tune }
      is_allowed_repair(song, before, made)
        and none_below(song, before, round, song.notes.size, made.score)
    }

    invariant every made in repairs {
      made.note < song.notes.size
        and applied(song, repairs).notes.get(made.note) != song.notes[made.note]
    }

    match best_repair(song, applied(song, repairs), round) {
      :found(repair) => repairs.push(repair)
      :stuck(stop) => return Suggestions { made: repairs, stop }
    }
  }

  Suggestions { made: repairs, stop: :at_limit }
}
