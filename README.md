# Will It Make a Round

Does your tune work as a round? Give this command its notes and the number of groups. It scores every entry spacing, suggests a few changed notes, lists the clashes that remain, and saves a WAV with the groups spread from left to right.

    stet build                                       # writes tmp/main
    tmp/main tunes/lantern.txt --groups 3            # prints the report, and saves round.wav
    tmp/main tunes/frere-jacques.txt -g 4 -s 8 -c 0 -o as-written.wav
    echo 'C4! D4 E4 F4 | G4 A4 G4:2' | tmp/main - -g 2

| Option | Meaning |
|-|-|
| `-g`, `--groups N` | How many groups sing. The default is 3. |
| `-s`, `--spacing BEATS` | Repair and record this spacing, in place of the best one. |
| `-c`, `--changes N` | Change at most this many notes. The default is 3, and 0 keeps the tune as written. |
| `-o`, `--out WAV` | Where to save the sound. The default is round.wav. An old file is replaced, unless it's the tune. If the tune comes from standard input or a pipe, only a WAV or an empty file is replaced. |

It exits with 1 for a tune that it can't use, 2 for a wrong option or a file that it can't read, and 3 if it can't write.

## Writing a tune

    # A comment. The two settings are optional: 4 beats in a bar, and 100 a minute.
    beats: 3
    tempo: 132
    C4! | F4:2 G4 | A4:3/2 Bb4:1/2 r | F4:2!

- A note is a letter, an optional `#` or `b`, and an octave. `C4` is middle C, and `r` is a rest.
- It lasts a beat, unless a length follows: `:2`, `:1.5` or `:1/3`. Write tied notes as one long note.
- `!` at the end locks a note, so that no repair changes it.
- Bar lines are optional, but each one that you write has to fall at the end of a bar, which catches mistakes in the lengths. A short first bar is a pickup, and the last bar may be short too.

## How clashes are scored

The tune is a loop, so one group's beginning is heard against another's ending. For every pair of groups and every 24th of a beat, the score adds the interval's harshness times the beat's weight. Lower is better.

| Interval, in any octave | Harshness | Place in the bar | Weight |
|-|-|-|-|
| minor second, major seventh | 3 | beat 1 | 4 |
| major second, tritone | 2 | beat 3 of 4, or beat 4 of 6 | 3 |
| minor seventh | 1 | any other beat | 2 |
| any other | 0 | the second half of any beat | 1 |

A repair moves one unlocked note by up to a major third, to a pitch that the tune already uses. Each is the single change that helps most, so a cleverer combination may exist.

## What's proved, and what's only tested

Proved, for every tune:
- A repair never changes the rhythm or a locked note. Each changes one note and lowers the total score, and they only stop early when no allowed change would help.
- The score adds up every pair of groups over one whole loop, including the wrap. Only seconds, sevenths and tritones cost anything.
- The points in the list of clashes add up to exactly that score.
- Every spacing that fits is rated. None scores lower than the best, apart from those that are mostly unison or never overlap.
- In the mixer, every group is the first group's sound delayed by its entry, and stands to the right of the group before it. The mix can't clip.

Only tested: reading and printing tunes, the exact weights, which changes are allowed, measuring unison, the notes and places that each clash names, the report, the synthesized notes, the WAV's format and timing, and not overwriting the tune. Scores and repairs are also compared with a slow model on generated tunes.

A camp song takes well under a second. The time grows with the square of the tune's length: 2,000 beats for four groups take about 25 seconds.
