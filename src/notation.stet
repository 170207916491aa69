// Reads and writes a tune, in the text that README.md describes.
import ./recording
import ./tune {
  Accidental, BeatsPerBar, Length, Letter, Meter, Note, Octave, Phrase, Pitch, Tempo, Tune,
  ticks_per_beat,
}

pub table Problem | advice: Str {
  bad_pitch       | "expected a note such as C4, F#4 or Bb3, or r for a rest"
  sharp_first     | "write a sharp after its letter, as in F#4, or put a space after # to begin a comment"
  bad_length      | "expected a length above 0 and up to 1000 beats, such as 2, 1.5 or 1/3"
  dotted_length   | "write a dotted note's whole length, as in :3 or :1.5"
  too_fine        | "a length has to be a whole number of 24ths of a beat"
  bad_beats       | "expected 1 to 64 beats in a bar, as in `beats: 3`"
  bad_tempo       | "expected 10 to 1000 beats a minute, as in `tempo: 120`"
  late_setting    | "settings go above the first note"
  uneven_bar      | "the bar before this note has too many or too few beats"
  long_last_bar   | "the last bar has too many beats"
  bad_name        | "a phrase's name is letters from A to Z, other than just r or R, as in [verse or =verse"
  name_taken      | "another phrase has this name, so choose a new one, or use = to sing a copy"
  unknown_phrase  | "no phrase with this name has been written yet, and capitals matter"
  inside_phrase   | "a phrase can't hold another phrase or a copy, so close it with ] first"
  stray_close     | "no phrase is open, so begin one with [ and its name, as in [verse"
  empty_phrase    | "a phrase needs a note or a rest after its name"
  unclosed_phrase | "this phrase is never closed, so put ] after its last note"
}

pub data Mistake { line: Int, word: Text, problem: Problem }
pub data NoNotes {}

type OpenPhrase { name: Text, start: Size, line: Int }

type Reader {
  tune: Tune = Tune(),
  ticks: Int = 0,
  has_bar_line: Bool = false,
  line_of_last_bar: Int = 0,
  bar_start: Int = 0,  // The tick of the latest bar line that was in the right place.
  // A bar line in the wrong place isn't a mistake at once, since a tune may end on a short bar.
  is_after_uneven_bar: Bool = false,
  open_phrase: OpenPhrase? = none,
}

pub fn parse(text: Str) -> Tune {
  var reader = Reader {}
  for index, line in lines_of(text) { reader.add_line(line, index + 1) }
  reader.check_ending()
  reader.tune
}

fn Reader.add_line(edit self, text: Str, line: Int) {
  (words, comment_start) = cut_comment(text)
  if words.first() is some(name) and name is "beats:" | "tempo:" {
    @set(name, words[1..].join(" ")) catch problem { fail Mistake { line, word: name, problem } }
  } else {
    for word in words {
      @add(word, line) catch Problem(problem) { fail Mistake { line, word, problem } }
    }
  }

  if comment_start is some(word) and is_sharp_first(word) {
    fail Mistake { line, word, problem: :sharp_first }
  }
}

fn Reader.check_ending(self) {
  if @open_phrase is some(open) {
    fail Mistake { line: open.line, word: "[{open.name}", problem: :unclosed_phrase }
  }

  if @ends_on_long_bar() {
    fail Mistake { line: @line_of_last_bar, word: "|", problem: :long_last_bar }
  }

  if @tune.notes.all(note => note.pitch is none) { fail NoNotes {} }
}

// Old Macs and word processors end lines in other ways, and a comment has to stop at those too.
fn lines_of(text: Str) -> List<Text> {
  var plain = text.replace("\r\n", "\n")
  for line_end in "\r\u{b}\u{c}\u{85}\u{2028}\u{2029}".chars {
    plain = plain.replace("{line_end}", "\n")
  }

  plain.lines().map(line => "{line}")  // This also drops a byte-order mark.
}

// Returns the words before any comment, and the comment's first word. A # only starts a comment at
// the start of a word, since it's also the sign for a sharp.
fn cut_comment(line: Str) -> (List<Text>, Text?) {
  var words = List<Text>()
  for word in line.replace("|", " | ").replace("]", " ] ").words() {
    if word.starts_with("#") { return (words, word) }
    words.push(word)
  }

  (words, none)
}

// Whether the word begins as #F4 does, which is more likely a slip for F#4 than a comment.
fn is_sharp_first(word: Str) -> Bool { word.bytes is ['#', 'A'..='G' | 'a'..='g', '0'..='9', ..] }

fn Reader.set(edit self, name: Str, value: Str) {
  if @ticks > 0 { fail Problem.late_setting }
  if name == "beats:" {
    number = value.to_int() else fail Problem.bad_beats
    @tune.meter.beats_per_bar = BeatsPerBar.of(number) else fail Problem.bad_beats
  } else {
    number = value.to_int() else fail Problem.bad_tempo
    @tune.tempo = Tempo.of(number) else fail Problem.bad_tempo
  }
}

fn Reader.add(edit self, word: Str, line: Int) {
  if word == "|" { return @add_bar_line(line) }
  if word == "]" { return @close_phrase() }
  if word.strip_prefix("[") is some(name) { return @begin_phrase(name, line) }
  if @is_after_uneven_bar { fail Problem.uneven_bar }
  if word.strip_prefix("=") is some(name) { return @add_copy(name) }
  note = parse_note(word)
  @ticks += note.ticks
  @tune.add(note)
}

fn is_phrase_name(name: Str) -> Bool {
  name is not "" | "r" | "R" and name.bytes.all(byte => byte.is_letter())
}

fn Reader.begin_phrase(edit self, name: Str, line: Int) {
  if @open_phrase is not none { fail Problem.inside_phrase }
  if not is_phrase_name(name) { fail Problem.bad_name }
  if @tune.phrases.any(phrase => phrase.name == name) { fail Problem.name_taken }
  @open_phrase = OpenPhrase { name, start: @tune.notes.size, line }
}

fn Reader.close_phrase(edit self) {
  open = @open_phrase.take() else fail Problem.stray_close
  if open.start == @tune.notes.size { fail Problem.empty_phrase }
  @tune.add_phrase(open.name, open.start)
}

fn Reader.add_copy(edit self, name: Str) {
  if @open_phrase is not none { fail Problem.inside_phrase }
  if not is_phrase_name(name) { fail Problem.bad_name }
  phrase = @tune.phrases.first_where(each => each.name == name) else fail Problem.unknown_phrase
  for first in phrase.start..phrase.end {
    @ticks += @tune.notes[first].ticks
    @tune.add_copy(first)
  }

  // A small file's copies could fill the memory, long before the whole tune is measured.
  if recording.is_past_saving(@ticks, @tune.tempo) { fail recording.TooLong {} }
}

// A short first bar is a pickup. Any other bar line only checks the lengths before it.
fn Reader.add_bar_line(edit self, line: Int) {
  @line_of_last_bar = line
  if @ticks == 0 { return }
  if not @has_bar_line and @ticks < @tune.meter.bar_ticks() { @tune.meter.pickup = @ticks }
  @has_bar_line = true
  @is_after_uneven_bar = @tune.meter.ticks_into_bar(@ticks) != 0
  if not @is_after_uneven_bar { @bar_start = @ticks }
}

// The closing bar line may cut a bar short. After more than a bar, it has to leave just the room
// that the pickup needs. That's read as if a bar line were left out, whether or not a note spans
// it.
fn Reader.ends_on_long_bar(self) -> Bool {
  bar = @tune.meter.bar_ticks()
  @is_after_uneven_bar and @ticks - @bar_start > bar and @ticks % bar != 0
}

fn parse_note(word: Str) -> Note {
  (name, length) = word.trim_suffix("!").cut(':')
  pitch: Pitch? = if name is "r" | "R" {
    none
  } else {
    some(parse_pitch(name) else fail Problem.bad_pitch)
  }

  Note { pitch, ticks: parse_length(length else "1"), is_locked: word.ends_with("!") }
}

fn parse_pitch(name: Str) -> Pitch? {
  if name.size < 2 or not name.is_ascii() { return none }
  sign = name[1..name.size - 1]

  Pitch {
    letter: try Letter.from_name(name[..1].lower_ascii()),
    accidental: try Accidental.all.first_where(accidental => accidental.sign == sign),
    octave: try Octave.of(try name[name.size - 1].to_digit(10)),
  }
}

fn parse_length(text: Str) -> Length {
  if text.ends_with(".") { fail Problem.dotted_length }
  (numerator, denominator) = parse_fraction(text) else fail Problem.bad_length
  if denominator == 0 { fail Problem.bad_length }
  scaled = numerator.checked_mul(ticks_per_beat) else fail Problem.bad_length
  if scaled % denominator != 0 { fail Problem.too_fine }
  Length.of(scaled / denominator) else fail Problem.bad_length
}

// Reads 2, 3/2 or 1.5 as a numerator and a denominator.
fn parse_fraction(text: Str) -> (Int, Int)? {
  if text.cut('/') is (above, some(below)) {
    return (try above.parse_digits(10), try below.parse_digits(10))
  }

  (whole, fraction) = text.cut('.')
  decimals = fraction else ""
  (try "{whole}{decimals}".parse_digits(10), try 10.checked_pow(decimals.size))
}

const bars_per_line = 4

// Returns text that `parse` reads as the same tune.
pub fn write(song: Tune) -> Text {
  var text = "beats: {song.meter.beats_per_bar}\ntempo: {song.tempo}"
  var tick = 0, bars = 0, separator = "\n"
  for piece in pieces(song) {
    text += "{separator}{piece.text}"
    separator = " "
    tick += piece.ticks
    if song.meter.ticks_into_bar(tick) != 0 { continue }

    text += " |"
    if tick > song.meter.pickup {
      bars += 1
      if bars % bars_per_line == 0 { separator = "\n" }
    }
  }

  "{text}\n"
}

// A note or a rest with any brackets around it, or a whole copy. Bar lines only go between these.
type Piece { text: Text, ticks: Int }

fn pieces(song: Tune) -> List<Piece> {
  starting = Map.of(song.phrases, phrase => (phrase.start, phrase))
  ends = Set.of(song.phrases.map(phrase => phrase.end))
  var found = List<Piece>(), at = 0
  while at < song.notes.size {
    note = song.notes[at]
    if note.copy_of is some(first) {
      phrase = starting.get(first) else panic("a copy begins where its phrase does")
      copied = song.notes[at..at + phrase.end - phrase.start]
      found.push(Piece { text: "={phrase.name}", ticks: copied.sum(each => each.ticks) })
      at += copied.size
    } else {
      opening = starting.get(at).map(phrase => "[{phrase.name} ") else ""
      closing = if ends.has(at + 1) { "]" } else { "" }
      found.push(Piece { text: "{opening}{note_word(note)}{closing}", ticks: note.ticks })
      at += 1
    }
  }

  found
}

fn note_word(note: Note) -> Text {
  "{note.name()}{length_suffix(note.ticks)}{if note.is_locked { "!" } else { "" }}"
}

fn length_suffix(ticks: Length) -> Text {
  if ticks == ticks_per_beat { return "" }
  if ticks % ticks_per_beat == 0 { return ":{ticks / ticks_per_beat}" }
  common = ticks.gcd(ticks_per_beat)
  ":{ticks / common}/{ticks_per_beat / common}"
}
