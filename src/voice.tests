import ./notation

fn sung(text: Str) -> List<i16> { sing(notation.parse(text)) }

test "a note has its pitch" {
  (name, hertz) = each(("A4", 440), ("C4", 262), ("F#2", 92), ("Bb5", 932))
  second = sung("tempo: 60\n{name}")
  cycles = List.filled_by(second.size - 1, at => second[at] < 0 and second[at + 1] >= 0)
  expect (cycles.count(starts => starts) - hertz).abs() <= 2
}

test "a note fades in and out, and a rest is silent" {
  samples = sung("tempo: 150\nC4 r:1/2")
  expect samples.size == 17_640 + 8_820
  expect samples[0] == 0 and samples[17_639..].all(sample => sample == 0)
  expect samples.any(sample => sample > 20_000)
}

test "the lowest, highest and shortest notes can be sung" {
  expect sung("tempo: 1000\nCb0 B#8 C4:1/24").size == 49 * 110
}
