import ./samples { Mark, Sample, unmarked }

fn keys(text: Str) -> List<u8?> { parse(text).notes.map(note => note.key()) }
fn lengths(text: Str) -> List<Int> { parse(text).notes.map(note => Int(note.ticks)) }

test "pitches, rests and locks" {
  expect keys("C4 f#4 Bb3 bb3 b3 r R") == [60, 66, 58, 58, 59, none, none]
  expect parse("C4! D4 E4:2!").notes.map(note => note.is_locked) == [true, false, true]
}

test "a length is a whole number, a decimal or a fraction of beats" {
  expect lengths("C4 C4:2 C4:1.5 C4:.25 C4:1/3 r:3/8 C4:1000") == [24, 48, 36, 6, 8, 9, 24_000]
}

test "settings, comments, a byte-order mark and Windows line ends" {
  song = parse("\u{feff}# A waltz\r\nbeats: 3  # in a bar\r\ntempo: 90\r\n\r\nC#4:3 # D4\r\n")
  expect song.meter == Meter { beats_per_bar: 3 } and song.tempo == 90 and song.notes.size == 1
}

test "a comment ends at a carriage return" {
  expect keys("C4 D4 E4 F4 | # first\rG4 A4 G4:2 |\r") == [60, 62, 64, 65, 67, 69, 67]
}

// Everything that Unicode says must end a line.
const line_ends: List<Text> = [
  "\n",
  "\r\n",
  "\r",
  "\u{b}",
  "\u{c}",
  "\u{85}",
  "\u{2028}",
  "\u{2029}",
]

test "a comment hides its own line and no more, however lines end" (sample: Sample, remark: Text) {
  line_end = line_ends[each(0..line_ends.size)]
  said = if line_ends.any(end => remark.contains(end)) { "" } else { remark }
  space = if said.bytes is ['A'..='G' | 'a'..='g', '0'..='9', ..] { " " } else { "" }
  comment = " #{space}{said}{line_end}"
  (settings, notes) = sample.text().cut('\n')
  lines = [settings] + (notes else "").words().list()
  expect parse(lines.join(comment)) == sample.tune()
}

test "a sharp before its letter is a mistake wherever a comment could begin" (pitch: Pitch) {
  word = "#{pitch.letter.name}{pitch.octave}{each("", ":2!")}"
  before = each("", "tempo: 90 ", "C4 ", "r\t", "C4:4|", "C4:4 | C4:3 | ")
  _ = parse("# A tune\n{before}{word}{each("", "|", " D4 # more")}\nE4") catch Mistake(mistake) {
    expect mistake == Mistake { line: 2, word, problem: :sharp_first }
    return
  }

  panic("{word} was taken for a comment")
}

test "a comment may begin with anything but a note's letter and a digit" {
  for first in ' '..='~' {
    for second in ' '..='~' {
      text = "C4 #{first}{second} D4 #F4\nE4"
      if "abcdefgABCDEFG".contains("{first}") and "0123456789".contains("{second}") {
        expect parse(text) fails Mistake { line: 1, problem: :sharp_first, .. }
      } else {
        expect keys(text) == [60, 64]
      }
    }
  }
}

test "a mistake names its line, however lines end" {
  line_end = line_ends[each(0..line_ends.size)]
  expect parse("C4{line_end}{line_end}H4") fails Mistake { line: 3, word: "H4", .. }
}

test "only a short first bar is a pickup" {
  expect parse("G3 | C4:4 | C4:3").meter.pickup == 24
  expect parse("| C4:4|C4:6 D4:2 ||").meter.pickup == 0
  expect parse("G3 | C4:4 | C4:3 |") succeeds
  expect parse("C4:4 | C4:3 | C4:4") fails Mistake { problem: :uneven_bar, .. }
  expect parse("C4:5 | C4:3") fails Mistake { problem: :uneven_bar, .. }
}

test "a last bar that's too long is refused" {
  expect parse("C4 D4 E4 F4 |\nG4 A4 G4 F4 E4 |\n\n# the end") fails Mistake {
    line: 2,
    word: "|",
    problem: :long_last_bar,
  }

  expect parse(
    each("C4:5 |", "C4:4 | C4:5 ||", "C4:4 | C4:4 D4:1/24 |", "G3 | C4:4 | C4:5 |")
  ) fails Mistake { problem: :long_last_bar, .. }
}

test "a last bar may be short, or run on to meet the pickup" {
  expect parse(each("C4:4 | C4:3 ||", "G3 | C4:4 | C4:4 |", "G3 | C4:4 | C4:7 |")) succeeds
}

test "with every bar line written, only the first and last bars may be short, and none long" {
  (first, middle, last) = (each(1..6), each(1..6), each(1..6))
  text = "beats: 3\nC4:{first} | D4:{middle} | E4:{last} |"
  meets_pickup = first < 3 and (first + last) % 3 == 0
  if first <= 3 and middle == 3 and (last <= 3 or meets_pickup) {
    expect parse(text).meter.pickup == first % 3 * 24
  } else {
    expect parse(text) fails Mistake { problem: :uneven_bar | :long_last_bar, .. }
  }
}

test "a mistake names its line and its word" {
  expect parse("H4 #F4") fails Mistake { line: 1, word: "H4", problem: :bad_pitch }
  expect parse("C4\n\nD4 H4") fails Mistake { line: 3, word: "H4", problem: :bad_pitch }
}

test "bad pitches are refused" {
  expect parse(each("C", "C9", "C##4", "4", "é4", "!", ":2", "C4!:2", "C-1")) fails Mistake {
    problem: :bad_pitch,
    ..,
  }
}

test "bad lengths are refused" {
  length = each("", "0", "-1", "1/0", "1001", "x", "1/2/3", "9223372036854775807")
  expect parse("C4:{length}") fails Mistake { problem: :bad_length, .. }
  expect parse(each("C4:.", "C4:2.", "r:1.5.!")) fails Mistake { problem: :dotted_length, .. }
  expect parse(each("C4:1/5", "C4:0.33")) fails Mistake { problem: :too_fine, .. }
}

fn is_digits(text: Str) -> Bool { text != "" and text.bytes.all(byte => byte.is_digit()) }

// The beats that README.md's three ways to write a length give, or none for anything else.
fn beats_meant(length: Str) -> F64? {
  if length.cut('/') is (above, some(below)) and is_digits(above) and is_digits(below) {
    return (try above.to_float()) / (try below.to_float())
  }

  is_decimal =
    length.cut('.') is (whole, some(decimals)) and is_digits("0{whole}") and is_digits(decimals)
  if is_decimal or is_digits(length) { "0{length}".to_float() } else { none }
}

test "a length is read as it's meant, or else refused" {
  (name, lock) = (each("C4", "r"), each("", "!"))
  var endings: List<Text> = [""]
  for _ in 0..5 {
    endings = endings.flat_map(start => "0125./".char_list().map(next => "{start}{next}"))
    for length in endings {
      word = "{name}:{length}{lock}"
      ticks = 24.0 * (beats_meant(length) else 0.0)
      if 1.0 <= ticks <= 24_000.0 and ticks == ticks.round() {
        expect F64(lengths("E4 {word}")[1]) == ticks
      } else {
        expect parse("E4\n{word}") fails Mistake(mistake)
          and (mistake.line, mistake.word) == (2, word)
          and mistake.problem.advice.contains("dotted") == length.ends_with(".")
      }
    }
  }
}

test "bad settings are refused" {
  expect parse(each("beats: 0", "beats: 3/4", "beats:", "beats: 3 C4")) fails Mistake {
    problem: :bad_beats,
    ..,
  }

  expect parse(each("tempo: 5", "tempo: 1001", "tempo: fast")) fails Mistake {
    problem: :bad_tempo,
    ..,
  }

  expect parse("C4\nbeats: 3") fails Mistake { problem: :late_setting, .. }
}

// The command relies on this when it replaces a file that begins as a WAV does.
test "no tune begins with RIFF" (rest: Text) {
  expect parse("RIFF{rest}") fails Mistake { line: 1, .. }
}

test "a tune needs something to sing" {
  expect parse(each("", "# nothing", "r r", "[a r] =a")) fails NoNotes {}
}

test "a tune is written four bars to a line" {
  song = parse("beats: 2\ng3! | bb3:1.5 r:.5 C4:4 F#4:2 E4:2 D4")
  expect write(song) == "beats: 2\ntempo: 100\nG3! | Bb3:3/2 r:1/2 | C4:4 | F#4:2 | E4:2 |\nD4\n"
}

test "what's written reads back the same" (sample: Sample) {
  expect parse(write(sample.tune())) == sample.tune()
}

test "any note reads back the same" (pitch: Pitch, ticks: Length, is_locked: Bool, tempo: Tempo) {
  var song = Tune()
  song.tempo = tempo
  song.add(Note { pitch, ticks, is_locked })
  expect parse(write(song)) == song
}

test "a copy repeats a phrase's notes, rests and locks, as often as I like" {
  song = parse("G3 [up C4! r:1/2 D4:2] =up [Up E4] [rest r] =rest =up")
  expect unmarked(song) == parse("G3 C4! r:1/2 D4:2 C4! r:1/2 D4:2 E4 r r C4! r:1/2 D4:2")
  expect song.notes.map(note => note.copy_of)
    == [none, none, none, none, 1, 2, 3, none, none, 8, 1, 2, 3]
  expect song.phrases == [
    Phrase { name: "up", start: 1, end: 4 },
    Phrase { name: "Up", start: 7, end: 8 },
    Phrase { name: "rest", start: 8, end: 9 },
  ]
}

test "a phrase may span lines and comments, and ] needs no spaces" {
  expect parse("[a # one ]\ntempo: 90\nC4:3 # [b =a\nD4|E4:2!][b F4:2]|=a =b|# ]\n[c r\n]#end")
    == parse("tempo: 90\n[a C4:3 D4 | E4:2! ] [b F4:2 ] | =a =b | [c r ]")
}

test "bar lines are checked as if each copy were written out" {
  expect parse("[a C4:3 D4 | E4] =a F4:2 | G4:4") succeeds
  expect parse("[a C4] =a | D4:4").meter.pickup == 48
  expect parse("[a C4 |] D4:3 =a | D4 |").meter.pickup == 24
  expect parse("C4:4 | [a C4:3 |]") succeeds
  expect parse("[a C4:4] | =a D4 |\n=a") fails Mistake { line: 2, word: "=a", problem: :uneven_bar }
  expect parse("[a C4:4] | =a D4 | [b\nE4]") fails Mistake {
    line: 2,
    word: "E4",
    problem: :uneven_bar,
  }

  expect parse("[a C4:4] | =a =a D4 |") fails Mistake { problem: :long_last_bar, .. }
  expect parse("C4:4 | [a C4:5 |\n]") fails Mistake { line: 1, word: "|", problem: :long_last_bar }
}

test "a phrase's name is any letters but a lone r" {
  name = each("a", "Z", "rr", "C", "beats", "Verse")
  expect keys("[{name} C4] ={name}") == [60, 60]
  word = each("[", "=") + each("", "r", "R", "a1", "G4", "a_b", "é", "a!", "a:2", "[a", "=a")
  expect parse("[a C4]\n{word} D4]") fails Mistake(mistake)
    and mistake == Mistake { line: 2, word, problem: :bad_name }
}

test "a mistake in a phrase names its line and its word" {
  (text, word, problem) = each(
    ("[a C4]\n[a D4]", "[a", Problem.name_taken),
    ("C4\n=a [a D4]", "=a", Problem.unknown_phrase),
    ("[a C4]\n=A", "=A", Problem.unknown_phrase),
    ("[a C4\n[b D4]]", "[b", Problem.inside_phrase),
    ("[a C4] [b D4\n=a]", "=a", Problem.inside_phrase),
    ("[a C4\n=a]", "=a", Problem.inside_phrase),
    ("C4\nD4]", "]", Problem.stray_close),
    ("[a C4]\n=a]", "]", Problem.stray_close),
    ("C4:4 [a |\n]", "]", Problem.empty_phrase),
    ("C4\n[a]", "]", Problem.empty_phrase),
    ("C4:4 |\n[a D4:4 |\nE4:5 |", "[a", Problem.unclosed_phrase),
    ("\n[a # C4]", "[a", Problem.unclosed_phrase),
    ("C4\nD4[a E4]", "D4[a", Problem.bad_pitch),
    ("[a C4\n]#F4", "#F4", Problem.sharp_first),
  )
  expect parse(text) fails Mistake(mistake) and mistake == Mistake { line: 2, word, problem }
}

test "a tune with phrases is the tune written out in full" (sample: Sample, marks: [Mark; 6]) {
  marked = sample.marked(marks) else return
  expect unmarked(marked.tune()) == marked.full.tune()
  for index, note in marked.tune().notes {
    expect (note.copy_of else index) == marked.first_sung[index]
  }
}

fn rewritten(text: Str) -> Text { write(parse(text)).trim_prefix("beats: 4\ntempo: 100\n") }

test "phrases are written as they were read, with a bar line after a ] and never before" {
  expect rewritten("[a G3! |][b C4:4 | r:4 |]=a [c D4:3 ]")
    == "[a G3!] | [b C4:4 | r:4] | =a [c D4:3] |\n"
}

test "only the bar lines that are printed count toward a line" {
  expect rewritten("[a C4:4 D4:4] =a =a E4:2 =a E4:2 [b F4:4 G4:4 A4:4 B4:4 C5:4] =b")
    == "[a C4:4 | D4:4] | =a | =a |\nE4:2 =a E4:2 | [b F4:4 | G4:4 | A4:4 |\nB4:4 | C5:4] | =b |\n"
}

test "what's written reads back with the same phrases" (sample: Sample, marks: [Mark; 6]) {
  song = (sample.marked(marks) else return).tune()
  expect parse(write(song)) == song
}

test "copies are only refused once no WAV could hold them" {
  // At this tempo a WAV holds 4,057 beats, and each group sings the tune twice.
  expect parse("tempo: 10\n[a C4:1000] r:28 =a") succeeds
  expect parse("tempo: 10\n[a C4:1000] r:29 =a") fails recording.TooLong {}
}
