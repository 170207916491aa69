// Words the results for a song leader.
import unicode
import ./clashes { Clash, Place }
import ./notation
import ./repairs { Stop, Suggestions }
import ./score { Round }
import ./spacings { Blend, NoHarmony, Rating }
import ./tune { Meter, Tune, ticks_per_beat }

// Frère Jacques and Row Your Boat both come in under this, as they're usually sung.
const max_passing_percent = 15

// A number of ticks as beats, such as 3, 1/2 or 2 1/3.
fn in_beats(ticks: Int) -> Text {
  whole = ticks / ticks_per_beat
  left = ticks % ticks_per_beat
  if left == 0 { return "{whole}" }
  common = left.gcd(ticks_per_beat)
  fraction = "{left / common}/{ticks_per_beat / common}"
  if whole == 0 { fraction } else { "{whole} {fraction}" }
}

pub fn duration(ticks: Int) -> Text {
  "{in_beats(ticks)} {if ticks <= ticks_per_beat { "beat" } else { "beats" }}"
}

fn spacing_name(song: Tune, round: Round) -> Text {
  beats = round.spacing.with_noun("beat", "beats")
  per_bar = song.meter.beats_per_bar
  if round.spacing % per_bar != 0 { return beats }
  "{beats} ({(round.spacing / per_bar).with_noun("bar", "bars")})"
}

pub fn summary(song: Tune) -> Text {
  notes = song.notes.count(note => note.pitch is not none).with_noun("note", "notes")
  var text =
    "The tune has {notes} and lasts {duration(song.ticks())}, {song.meter.beats_per_bar} to a bar"
  if song.meter.pickup > 0 { text += ", with a pickup of {duration(song.meter.pickup)}" }
  text += ".\n"

  over = song.ticks() % song.meter.bar_ticks()
  if over > 0 {
    missing = duration(song.meter.bar_ticks() - over)
    text += "It starts again {missing} short of a whole bar. Is a rest missing at the end?"
    if song.ticks() > over { text += " Or is the tune {duration(over)} too long?" }
    text += "\n"
  }

  text
}

// This rounds down, so that only a spacing that's mostly unison shows 50% in unison.
fn percent(ticks: Int, blend: Blend) -> Text {
  if blend.together == 0 { return "-" }
  whole = 100 * ticks / blend.together
  if whole == 0 and ticks > 0 { "<1%" } else { "{whole}%" }
}

table remark_without_harmony(reason: NoHarmony) -> Str {
  :never_together       => "the groups never sing together"
  :mostly_unison        => "mostly unison"
  :two_always_in_unison => "two groups always in unison"
}

fn rating_row(song: Tune, rating: Rating) -> List<Text> {
  blend = rating.blend
  var row: List<Text> = ["  {spacing_name(song, rating.round)}", "{rating.score}"]
  row += [percent(blend.clashing, blend), percent(blend.in_unison, blend)]
  if blend.why_no_harmony() is some(reason) { row.push(remark_without_harmony(reason)) }
  row
}

pub fn ranking(song: Tune, ratings: [Rating], chosen: Round) -> Text {
  require ratings.size > 0

  heading: List<Text> = ["  Spacing", "Clash score", "Clashing", "Unison"]
  rows = [heading] + ratings.map(rating => rating_row(song, rating))
  best = ratings[0]
  var text = "Entry spacings for {chosen.groups} groups, best first:\n"
  text += unicode.format_table(rows, [:left, :right, :right, :right])
  text += "\nBest: a new group every {spacing_name(song, best.round)}.\n"

  if not best.is_whole_bars
      and ratings.first_where(rating => rating.is_whole_bars and rating.blend.has_harmony())
        is some(easier) {
    text += "Whole bars are easier to cue, and the best of those is {spacing_name(song, easier.round)}.\n"
  }

  if chosen != best.round {
    text += "Using {spacing_name(song, chosen)}, as you asked.\n"
  }

  text
}

// Bars are numbered from the first full one, as in printed music.
fn position(meter: Meter, tick: Int) -> Text {
  beat = in_beats(meter.ticks_into_bar(tick) + ticks_per_beat)
  if tick < meter.pickup { return "pickup beat {beat}" }
  "bar {(tick - meter.pickup) / meter.bar_ticks() + 1} beat {beat}"
}

// Where a note is first sung, and then each of its copies.
fn places_sung(song: Tune, at: Size) -> List<Text> {
  var places = List<Text>(), tick = 0
  for index, note in song.notes {
    if index == at or note.copy_of == at { places.push(position(song.meter, tick)) }
    tick += note.ticks
  }

  places
}

table why_unchanged(stop: Stop) -> Str {
  :at_limit          => "No changes were tried."
  :nothing_helps     => "No small change to an unlocked note helps."
  :only_unison_helps => "The only small changes that help would leave the groups mostly in unison."
}

pub fn changes(song: Tune, round: Round, suggested: Suggestions) -> Text {
  Suggestions { made, stop } = suggested
  var before = score.of(song, round)
  if before == 0 { return "No changes are needed.\n" }
  if made.is_empty() { return "{why_unchanged(stop)}\n" }

  var rows: List<List<Text>> = [["  Where", "Change", "Clash score"]]
  for repair in made {
    places = places_sung(song, repair.note)
    var row: List<Text> = [
      "  {places[0]}",
      "{song.notes[repair.note].name()} to {repair.tune.notes[repair.note].name()}",
      "{before} to {repair.score}",
    ]
    if places.size > 1 { row.push("also {places[1..].join(", ")}") }
    rows.push(row)
    before = repair.score
  }

  var text = "Suggested changes, for every group to sing:\n{unicode.format_table(rows, [])}"
  if stop is :at_limit and before > 0 { text += "More may help: raise --changes to see.\n" }
  "{text}\nThe tune with those changes:\n{notation.write(repairs.applied(song, made))}"
}

fn note_at(song: Tune, place: Place) -> Text {
  "{song.notes[place.note].name()}, {position(song.meter, place.tick)}"
}

fn group_pairs(groups: Int, apart: Int) -> Text {
  pairs = groups - apart
  if pairs > 3 { return "1+{1 + apart} to {pairs}+{groups}" }
  List.filled_by(pairs, index => "{index + 1}+{index + 1 + apart}").join(" ")
}

fn clash_row(song: Tune, round: Round, clash: Clash) -> List<Text> {
  var row: List<Text> = [
    "  {clash.points}",
    group_pairs(round.groups, clash.apart),
    note_at(song, clash.ahead),
    note_at(song, clash.behind),
    "{clash.interval.title} for {duration(clash.ticks)}",
  ]
  if clash.is_at_wrap() { row.push("(wrap)") }
  row
}

pub fn clash_list(song: Tune, round: Round, found: [Clash]) -> Text {
  if found.is_empty() { return "No clashes remain.\n" }

  heading: List<Text> = ["  Score", "Groups", "Group ahead", "Group behind", "Clash"]
  rows = [heading] + found.map(clash => clash_row(song, round, clash))
  count = found.size.with_noun("clash remains", "clashes remain")
  var text = "{count}, for a score of {found.sum(clash => clash.points)}:\n"
  text += unicode.format_table(rows, [:right])
  if found.any(clash => clash.is_at_wrap()) {
    text += "(wrap): the group ahead has started the tune again.\n"
  }

  text
}

table verdict_without_harmony(reason: NoHarmony) -> Str {
  :never_together       => "It isn't a round: the groups never sing together.\n"
  :mostly_unison        => "It's hardly a round: the groups are mostly in unison.\n"
  :two_always_in_unison => "It's hardly a round: two groups are always in unison.\n"
}

fn verdict(blend: Blend) -> Text {
  if blend.why_no_harmony() is some(reason) { return verdict_without_harmony(reason) }
  if blend.clashing == 0 { return "It makes a round, with no clashes at all!\n" }

  share = "{percent(blend.clashing, blend)} of the time"
  if blend.clashing * 100 <= blend.together * max_passing_percent {
    return "It makes a round: two groups clash {share}, which passes by easily.\n"
  }

  // The share is rounded down, so on its own it could look like a pass.
  is_just_over = 100 * blend.clashing / blend.together == max_passing_percent
  "It makes a rough round: two groups clash {if is_just_over { "just over " } else { "" }}{share}.\n"
}

// `repaired` is none if no change was suggested.
pub fn verdicts(written: Blend, repaired: Blend?) -> Text {
  changed = repaired else return verdict(written)
  "As written, {uncapitalized(verdict(written))}With the changes, {uncapitalized(verdict(changed))}"
}

fn uncapitalized(sentence: Str) -> Text { "{sentence[..1].lower_ascii()}{sentence[1..]}" }

pub fn saved_sound(out: Path, seconds: Int, round: Round) -> Text {
  length = seconds.with_noun("second", "seconds")
  "Saved {out}: {length}, with group 1 on the left and group {round.groups} on the right.\n"
}

pub fn saved_tune(file_name: Str, change_count: Size) -> Text {
  count = if change_count == 0 { "no changes" } else { change_count.with_noun("change", "changes") }
  "Saved {file_name}: the tune, with {count}.\n"
}

test "the verdict turns at 15%" {
  expect verdict(Blend { together: 100, clashing: 15 }).starts_with("It makes a round:")
  expect verdict(Blend { together: 100, clashing: 16 }).starts_with("It makes a rough round:")
  expect verdict(Blend {}).starts_with("It isn't a round")
}

test "the verdict's figure is true, and on the same side of 15% as the verdict" {
  together = each(1, 13, 100, 192, 1001)
  for clashing in 1..=together {
    said = verdict(Blend { together, clashing })
    (_, some(ending)) = said.cut_text("two groups clash ") else panic("no figure in {said}")
    figure = ending.cut('%').0
    is_rough = said.starts_with("It makes a rough round:")
    expect is_rough == (100 * clashing > 15 * together)
    if figure == "<1" {
      expect 100 * clashing < together
    } else {
      whole = figure.trim_prefix("just over ").to_int() else panic("no number in {said}")
      expect whole * together <= 100 * clashing < (whole + 1) * together
      expect is_rough == (whole > 15 or figure == "just over 15")
    }
  }
}

test "either mend that the warning offers leaves a tune of whole bars" (
  meter: Meter,
  last: tune.Length,
) {
  bar = meter.bar_ticks()
  var song = Tune()
  song.meter = Meter { ..meter, pickup: meter.pickup % bar }
  for _ in 0..each(0, 1, 3) { song.add(tune.Note { pitch: none, ticks: bar }) }
  song.add(tune.Note { pitch: none, ticks: last % (2 * bar) + 1 })

  var expected = List<Text>()
  for added in 1..bar {
    if (song.ticks() + added) % bar == 0 {
      expected.push(
        "It starts again {duration(added)} short of a whole bar. Is a rest missing at the end?"
      )
    }
  }

  for cut in 1..min(bar, song.ticks()) {
    if (song.ticks() - cut) % bar == 0 { expected.push("Or is the tune {duration(cut)} too long?") }
  }

  expect (summary(song).lines().get(1) else "") == expected.join(" ")
}

test position {
  Meter {}, 0                                => "bar 1 beat 1"
  Meter {}, 132                              => "bar 2 beat 2 1/2"
  Meter { beats_per_bar: 3, pickup: 24 }, 0  => "pickup beat 3"
  Meter { beats_per_bar: 3, pickup: 24 }, 24 => "bar 1 beat 1"
}

test group_pairs {
  2, 1 => "1+2"
  4, 2 => "1+3 2+4"
  8, 1 => "1+2 to 7+8"
}

test duration {
  8  => "1/3 beat"
  24 => "1 beat"
  36 => "1 1/2 beats"
  96 => "4 beats"
}

test percent {
  0, Blend { together: 1000 }   => "0%"
  9, Blend { together: 1000 }   => "<1%"
  499, Blend { together: 1000 } => "49%"
}
