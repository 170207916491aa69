# Notes

## Open questions about the spec
- Is `-t /dev/stdout > file` a device, which keeps its answer, or an empty file, which is refused? It's taken as a device, since the shell has only just made or emptied that file.

## Rules that must always hold
1. Every group sings exactly the same notes and lengths, offset by its entry.
2. A repair never touches my rhythm.
3. A repair never touches a note that I locked.
4. Each repair lowers the total clash score, with the changed note sung by every group, and in every copy of its phrase.
5. Every clash between any two groups is counted and listed, including those where the tune wraps around to its beginning.
6. No spacing that makes real harmony has a lower score than the one I'm told is best.
7. None of my tunes is ever overwritten, and `--save-tune` overwrites nothing at all. README.md gives the instant that can't be covered.
8. A suggested change never turns real harmony into mostly unison, or into two groups always in unison.
9. The "As written" verdict is the one that I'd get with `--changes 0`.
10. Every copy of a phrase has the same notes, whatever is changed.
11. With `--changes 0`, I get the same report and WAV as for the tune written out in full.
12. The printed tune reads back as the changed tune, with the same phrases.
13. The saved tune is the one that the WAV sings.
14. `--save-tune` changes nothing in the WAV, and nothing in the report but its last line.
15. If `--save-tune` is refused for a name that was already taken, no file has changed.
16. Two groups are never always in unison at the best spacing, if any spacing makes real harmony.

## Other rules that a user would notice
- The spacings are every whole number of beats that brings the last group in before the first has finished, with the same gap between each group and the next.
- Spacings are ranked before repair, and only the one in use is repaired.
- A spacing is "mostly unison" if pairs of groups are on the same note, or its octave, for at least half of the time that they both sing. It's scored and listed, but ranks below all the others. One where they never sing together ranks with those, but any overlap at all counts.
- A spacing with two groups always in unison ranks with those too, and the hint about whole bars passes over all of them. If it's also mostly unison, its row and its verdict say only that. A note that's held counts as the same as one that's sung again.
- Among spacings with equal scores, whole bars win, then less unison, and then the narrower one.
- A fourth isn't a clash.
- Each singer feels the beat from their own place in the tune. If two groups' bar lines differ, a clash takes the stronger weight.
- Bars of 6, 9, 12 and so on have a weight of 3 on every third beat. Other even bars of 4 or more have it halfway.
- A comment runs from a word that begins with `#` to the end of its line. Any of Unicode's line ends will do, including a bare carriage return.
- Where a comment would begin, a `#` that's followed at once by a letter from A to G, in either case, and then a digit is a mistake, even on a line of settings. All else is a comment, including `#Bb3`, `#F#4` and a `#F4` further on in one.
- A tune needn't end on a whole bar. It then starts again at once, and no rest is added. A warning asks whether a rest is missing and, if the tune is longer than a bar, whether it's too long by what's left over.
- A last bar that's too long is refused if a bar line closes it, unless it's tied over and leaves just the room for the pickup. With no closing bar line, it only gets that warning.
- `]` ends a word as a bar line does, so a comment may follow it at once. `[name` and `=name` have to begin a word.
- A bar line in the wrong place is reported at the next note, rest or copy, and not at a `[name` or a `]` between them.
- A phrase that's never closed is reported at its `[name`, unless there's another mistake on the way to the end, such as a copy or a `[` that it swallows. It comes before a last bar that's too long.
- A note is repaired at most once, along with all its copies. Among equal repairs, the smallest move wins, and then the earliest note, which stands where it's first sung.
- The printed tune has a bar line after each note, rest, `]` or copy that ends a bar or the pickup, and never just before a `]`. Lines break after every fourth bar line that's printed, leaving out the pickup's.
- If no change is made, and a skipped one would have lowered the score, the report says that the only small changes that help would leave the groups mostly in unison, even if it's just two groups that would always be. It doesn't mention skipped changes otherwise.
- A clash is listed once for all the pairs of groups that are equally far apart, at the place where it begins.
- A verdict is "a round" if pairs clash for at most 15% of the time that they both sing, and "a rough round" above that, unless it's mostly unison or has two groups always in unison.
- Percentages are rounded down, so a rough round that clashes for less than 16% is said to clash "just over 15%".
- In the WAV, each group sings the repaired tune twice. The tempo is rounded to a whole number of samples for each 24th of a beat.
- There's no option to force `--out` or `--save-tune` to replace a file.
- At `--save-tune`, a link counts as what it leads to, and one in a circle leads nowhere. A file that may not be read is a taken name. A folder or a named pipe gets exit 3. `/dev/null` takes the text, and so do `/dev/stdout`, `/dev/stderr` and `/dev/fd/3` and the like, even if the shell has sent them to a file, so long as it's empty.
- A tune that arrives at `--out` during a run is refused like one that was there at the start, but only once the mixing is over.
- `--save-tune` can't name the WAV's own file, by any name. That's a wrong option.
- On a disk that ignores case, two new names that differ only in case aren't seen to be one file. The WAV is saved, and `--save-tune` then finds its name taken.
- Octaves run from 0 to 8, a bar has 1 to 64 beats, the tempo is 10 to 1,000, and a note lasts up to 1,000 beats, in whole 24ths. A round that's too long for a WAV, about 6.7 hours, is refused. A copy that makes it so is refused at once, before any later mistake is seen.
