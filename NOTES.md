# Notes

## Rules that must always hold
1. Every group sings exactly the same notes and lengths, offset by its entry.
2. A repair never touches my rhythm, or a note that I locked.
3. Each repair lowers the total clash score, with the changed note sung by every group, and in every copy of its phrase.
4. Every clash between any two groups is counted and listed, including those where the tune wraps around to its beginning.
5. If any spacing makes real harmony, so does the one that I'm told is best, and none of them has a lower score. So no two groups are then always in unison at the best spacing.
6. A suggested change never takes away real harmony.
7. The "As written" verdict is the one that I'd get with `--changes 0`.
8. Every copy of a phrase has the same notes, whatever is changed. With `--changes 0`, I get the same report and WAV as for the tune written out in full.
9. The printed or saved tune reads back as the one that the WAV sings, with the same phrases. Saving it changes nothing in the WAV, and only adds a last line to the report.
10. None of my tunes is ever overwritten. `--save-tune` overwrites nothing at all, and if its name was already taken, no file changes. README.md gives the instant that can't be covered.

## Other rules that a user would notice

### Reading a tune
- A comment runs to the end of its line. Any of Unicode's line ends will do, including a bare carriage return.
- Where a comment would begin, a `#` that's followed at once by a letter from A to G, in either case, and then a digit is a mistake, even on a line of settings. All else is a comment, including `#Bb3`, `#F#4` and a `#F4` further on in one.
- A tune needn't end on a whole bar. It then starts again at once, and no rest is added. A warning asks whether a rest is missing and, if the tune is longer than a bar, whether it's too long by what's left over.
- A last bar that's too long is refused if a bar line closes it, unless it leaves just the room for the pickup. No tie is needed, so `C4 | D4 E4 F4 G4 A4 B4 C5 |` is read as if a bar line were left out. With no closing bar line, a long last bar only gets that warning.
- `]` ends a word as a bar line does, so a comment may follow it at once. `[name` and `=name` have to begin a word.
- A bar line in the wrong place is reported at the next note, rest or copy, and not at a `[name` or a `]` between them.
- A phrase that's never closed is reported at its `[name`, unless there's another mistake on the way to the end, such as a copy or a `[` that it swallows. It comes before a last bar that's too long.
- Octaves run from 0 to 8, a bar has 1 to 64 beats, the tempo is 10 to 1,000, and a note lasts up to 1,000 beats, in whole 24ths. A round that's too long for a WAV, about 6.7 hours, is refused. A copy that makes it so is refused at once, before any later mistake is seen.

### Spacings and repairs
- The spacings are whole numbers of beats, with the same gap between each group and the next.
- Spacings without real harmony rank together, whatever the reason, and the hint about whole bars passes over them. A row or a verdict gives only the first reason that fits: the groups never sing together, they're mostly in unison, or two groups are always in unison.
- In judging whether two groups are always in unison, a note that's held counts as the same as one that's sung again.
- Among spacings with equal scores, whole bars win, then less unison, and then the narrower one.
- Among equal repairs, the smallest move wins, and then the earliest note, which stands where it's first sung.

### The report and the sound
- The printed tune has a bar line after each note, rest, `]` or copy that ends a bar or the pickup, and never just before a `]`. Lines break after every fourth bar line that's printed, leaving out the pickup's.
- If no change is made, and a skipped one would have lowered the score, the report says that the only small changes that help would leave the groups mostly in unison, even if it's just two groups that would always be. It doesn't mention skipped changes otherwise.
- A clash is listed once for all the pairs of groups that are equally far apart, at the place where it begins.
- Percentages are rounded down, so a rough round that clashes for less than 16% is said to clash "just over 15%".
- In the WAV, the tempo is rounded to a whole number of samples for each 24th of a beat.

### Files
- At `--save-tune`, a link counts as what it leads to, and one in a circle leads nowhere. A file that may not be read is a taken name. A folder or a named pipe gets exit 3.
- `/dev/stderr` and `/dev/fd/3` and the like count as devices in the same way as `/dev/stdout`. One that leads to a file that isn't empty counts as that file.
