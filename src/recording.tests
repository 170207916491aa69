import ./notation

fn wav(text: Str, round: Round) -> List<u8> {
  var bytes = List<u8>()
  Recording(notation.parse(text), round).write_wav(piece => bytes.extend(piece))
  bytes
}

fn channel(bytes: [u8], side: Int) -> List<Int> {
  bytes[44..].chunks(4)
    .map(frame => Int(i16.wrap(frame.le16(2 * side) else panic("a short frame"))))
}

const beat = 24 * 110  // In frames, at a tempo of 1000.

test "the header describes 16-bit stereo, and the file's real size" {
  bytes = wav("tempo: 1000\nC4 E4 G4", Round { groups: 3, spacing: 1 })
  expect bytes.size == 44 + 4 * 8 * beat
  expect bytes[..4] == "RIFF".bytes and bytes.le32(4) == u32(bytes.size - 8)
  expect bytes[8..40] == concat([
    "WAVEfmt ",
    [16, 0, 0, 0, 1, 0, 2, 0, 0x44, 0xac, 0, 0, 0x10, 0xb1, 2, 0, 4, 0, 16, 0],
    "data",
  ])
  expect bytes.le32(40) == u32(bytes.size - 44)
}

test "each group sings the same sound twice, from its own place between left and right" {
  // The rest leaves each group alone in turn.
  bytes = wav("tempo: 1000\nC4:1/2 G4:1/2 r:5", Round { groups: 3, spacing: 2 })
  solo = voice.sing(notation.parse("tempo: 1000\nC4:1/2 G4:1/2"))
  for side, shares in [[7, 4, 1], [1, 4, 7]] {
    var expected = List<Int>()
    for share in shares {
      expected.append(solo.map(sample => Int(sample) * share / 12))
      expected.grow_by(beat, 0)
    }

    expect channel(bytes, side) == expected + expected + List.filled(4 * beat, 0)
  }
}

test "groups that overlap are added together, in every frame of a WAV of several blocks" {
  (groups, spacing) = (each(2, 3, 4), each(1, 2))
  notes = ["C4:1/3", "G4:2/3", "r:1/2", "E5:3/2", "Bb3:4"]
  once = notes.flat_map(note => if note.starts_with("r") {
    List.filled(beat / 2, i16(0))
  } else {
    voice.sing(notation.parse("tempo: 1000\n{note}"))
  })

  bytes = wav("tempo: 1000\n{notes.join(" ")}", Round { groups, spacing })
  for side in 0..2 {
    var sums = List.filled(((groups - 1) * spacing + 14) * beat, 0)
    for group in 0..groups {
      steps_from_far_side = if side == 0 { groups - 1 - group } else { group }
      for at, sample in once + once {
        sums[group * spacing * beat + at] += (groups - 1 + 6 * steps_from_far_side) * Int(sample)
      }
    }

    expect channel(bytes, side) == sums.map(sum => sum / (4 * groups * (groups - 1)))
  }
}

test "groups in unison are as loud as one voice, and no louder" {
  bytes = wav("tempo: 1000\nA4 A4 A4 A4", Round { groups: 4, spacing: 1 })
  solo = voice.sing(notation.parse("tempo: 1000\nA4")).map(sample => Int(sample))
  expect channel(bytes, each(0, 1))[3 * beat..4 * beat] == solo
}

test "a round that a WAV can't hold is refused" {
  expect Recording(notation.parse("tempo: 10\nC4:1000 D4:1000"), Round {
    groups: 2,
    spacing: 99,
  }) fails TooLong {}
}
