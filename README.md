# Will It Make a Round

In a round, groups sing the same tune but start at different times. This command tells a song leader whether her tune works as one. You give it the notes and the number of groups. It scores every *spacing*, which is the number of beats between one group's entry and the next. Then it suggests a few changed notes, lists the clashes that remain, and saves a WAV with the groups spread from left to right.

## Running it

Build the program, and give it a tune of two bars for three groups:

    stet build
    echo 'C4 D4 E4 F4 | G4 A4 G4:2 |' | tmp/main - --groups 3 --changes 1

It prints this report:

    The tune has 7 notes and lasts 8 beats, 4 to a bar.

    Entry spacings for 3 groups, best first:
      Spacing  Clash score  Clashing  Unison
      3 beats          264       12%     12%
      2 beats          288       16%      8%
      1 beat          1464       54%     12%

    Best: a new group every 3 beats.

    Suggested changes, for every group to sing:
      Where         Change    Clash score
      bar 1 beat 4  F4 to E4  264 to 144
    More may help: raise --changes to see.

    The tune with those changes:
    beats: 4
    tempo: 100
    C4 D4 E4 E4 | G4 A4 G4:2 |

    2 clashes remain, for a score of 144:
      Score  Groups  Group ahead       Group behind      Clash
         72  1+3     D4, bar 1 beat 2  E4, bar 1 beat 4  major second for 1 beat  (wrap)
         72  1+3     A4, bar 2 beat 2  G4, bar 2 beat 4  major second for 1 beat  (wrap)
    (wrap): the group ahead has started the tune again.

    As written, it makes a round: two groups clash 12% of the time, which passes by easily.
    With the changes, it makes a round: two groups clash 8% of the time, which passes by easily.
    Saved round.wav: 14 seconds, with group 1 on the left and group 3 on the right.

So the groups should come in three beats apart, and singing E in place of the F removes nearly half of the clash score. Play round.wav to hear the round with that change.

The `-` stands for standard input. You can name a file in its place, as in `tmp/main tunes/lantern.txt`, and tunes/ has a few more to try.

| Option | Meaning |
|-|-|
| `-g`, `--groups N` | How many groups sing. The default is 3. |
| `-s`, `--spacing BEATS` | Repair and record this spacing, in place of the best one. |
| `-c`, `--changes N` | Change at most this many notes, each with all its copies. The default is 3, and 0 keeps the tune as written. |
| `-o`, `--out WAV` | Where to save the sound. The default is round.wav. |
| `-t`, `--save-tune FILE` | Also save the tune that the WAV sings, with any changes, under a new name. There's no default. |

It exits with 1 for a tune that it can't use, 2 for a wrong option, a file that it can't read or one that it won't replace, and 3 if it can't write.

A camp song takes well under a second. The time grows with the square of the tune's length: 2,000 beats for four groups take about 25 seconds. It also grows with the number of groups and of changes.

## Writing a tune

    # A comment. The two settings are optional: 4 beats in a bar, and 100 a minute.
    beats: 3
    tempo: 132
    C4! | F4:2 G4 | A4:3/2 Bb4:1/2 r | F4:2!

- A note is a letter, an optional `#` or `b`, and an octave. `C4` is middle C, and `r` is a rest.
- It lasts a beat, unless a length follows: `:2`, `:1.5` or `:1/3`. Write tied notes as one long note, and a dotted note as its whole length, such as `:3` or `:1.5`. A length that ends in a dot is refused.
- A word that begins with `#` starts a comment. But `#F4` is refused as a slip for `F#4`, so put a space after the `#` if a comment begins with a note.
- `!` at the end locks a note, so that no repair changes it.
- Bar lines are optional, but each one that you write has to fall at the end of a bar, which catches mistakes in the lengths. A short first bar is a pickup, and the last bar may be short too.
- A pickup that's tied into the first bar has to be written as two notes, as in `G4 | G4 E4 D4 C4`, since only a bar line can show where the pickup ends.

## Repeated phrases

Mark a phrase that repeats, and any change is made in all its copies, so it's still easy to teach by ear.

    [jacques C4 D4 E4 C4] | =jacques | [dormez E4 F4 G4:2] | =dormez |

- `[name` opens a phrase, which is sung where it stands. `]` closes it, and needs no spaces around it. A phrase may span bar lines, lines and comments, but can't be empty, or hold another phrase or a copy.
- `=name` sings a copy, anywhere after the phrase has closed, as often as you like.
- A name is letters from A to Z, and case matters. It can't be `r` or `R`, or another phrase's name.
- A copy repeats the notes, rests and locks, but not the bar lines, so it may begin anywhere in a bar. Your bar lines are checked as if it were written out.

The scores, places, clashes and WAV are those of the tune written out in full. A change is judged with every copy changed, and counts as one toward `--changes`. One copy is never changed alone, even if that would help, but repeats that you don't mark are. `tmp/main tunes/frere-jacques-phrases.txt` suggests these, and prints the changed tune with its phrases:

      Where             Change    Clash score
      bar 3 beat 2      F4 to D4  384 to 48    also bar 4 beat 2
      bar 5 beat 2 1/2  F4 to G4  48 to 0      also bar 6 beat 2 1/2

## Going on from the changed tune

Take a change, listen, and then go on from there:

    tmp/main tunes/frere-jacques-phrases.txt -c 1 -t one.txt
    tmp/main one.txt -s 8 -c 1 -t two.txt

The file holds the lines under "The tune with those changes:", so it has your phrases and locks, but not your comments. If no change is suggested, it holds the tune as written, in that same form. The report's last line names the file and counts the changes.

A saved tune doesn't keep its spacing, and after a change another spacing may be best. That's why the second command passes `-s 8`, which is the spacing that the first one used.

## Your files

**The WAV** at `--out` only replaces an old WAV or an empty file, so a slip there can't cost you a tune. Any other file is refused with exit 2. The file is checked before the mixing, and again once the whole sound is on the disk under a hidden name. It's then replaced whole.

**The tune** at `--save-tune` replaces nothing, so give each version a new name. If the name is taken, even by a WAV, an empty file or a link that leads nowhere, it's refused with exit 2. But a file that already holds exactly this text is left alone, so you can run a command again. A device such as `/dev/stdout` takes the text, even if the shell has sent it to an empty file, as in `-t /dev/stdout > file`.

The tune and the WAV can't share a file, by any name, and asking for that is a wrong option. If either isn't saved, there's no report. A refused `--save-tune` leaves the WAV as it was, unless the name was taken during the run. After exit 3 the WAV may have been saved, since it's saved first.

These checks have limits:

- They can't tell your own recording from an old round, so any WAV at `--out` may be replaced.
- An instant is left at the very end. A tune that lands at `--out` between the last check and the rename that follows is lost. So is one that a program goes on to write into a file that was still empty at that check.
- `--save-tune` takes a free name in one step, on an ordinary disk. So it has no such instant, unless you name a device, a pipe or a folder and a file takes its place just then.
- On a disk that ignores case, two new names that differ only in case aren't seen to be one file. The WAV is saved, and `--save-tune` then finds its name taken.

## How clashes are scored

The tune is a loop, so one group's beginning is heard against another's ending. For every pair of groups and every 24th of a beat, the score adds the interval's harshness times the beat's weight. Lower is better.

| Interval, in any octave | Harshness | Place in the bar | Weight |
|-|-|-|-|
| minor second, major seventh | 3 | beat 1 | 4 |
| major second, tritone | 2 | beat 3 of 4, or beat 4 of 6 | 3 |
| minor seventh | 1 | any other beat | 2 |
| any other | 0 | the second half of any beat | 1 |

Longer bars have a weight of 3 too: on every third beat in bars of 9, 12 and so on, and halfway through other even bars. If two groups are at different places in their bars, the higher weight counts.

Rests never clash, and any overlap counts. So a tune that's mostly rests may be best where the groups barely sing together. For two groups, `C4 D4 E4 F4 | G4 r:3 | r:4` is best at 4 beats, where they sing together for one beat in twelve. Listen to the WAV, and try another `--spacing`.

## Harmony, repairs and the verdict

Unison never clashes, but it doesn't make a round. *Real harmony* means that pairs of groups are on different notes, octaves aside, for more than half of the time that they both sing, and that no two groups are always in unison. Two groups are always in unison if, at every moment of the loop, they're on the same note, octaves aside, or both resting. That can happen when a tune is written out for two verses. A spacing without real harmony is listed after the others, and its row says why.

A repair moves one unlocked note, along with any copies of it, by up to a major third, to a pitch that the tune already uses. A change is skipped if the round makes real harmony at the spacing in use, and wouldn't after it. Each repair is the single change that helps most and isn't skipped, so a cleverer combination may exist.

The report closes with a verdict on your tune. With real harmony, it makes "a round" if pairs of groups clash for at most 15% of the time that they both sing, and "a rough round" above that. If any change is suggested, there are two, both at the spacing in use: "As written" and "With the changes".

The verdict is only for the spacing in use. It goes by plain time, averaged over the pairs of groups, and not by the weighted score. So one pair may be much rougher than it says, another spacing may pass where this one is called rough, and rarely a change that lowers the score makes the verdict worse.

## What's proved, and what's only tested

These are proved for every tune, once it has been read:

- **The score** counts every pair of groups over one whole loop, including the wrap, just as "How clashes are scored" says.
- **Spacings.** Every spacing that brings the last group in before the first has finished gets its true score, and its true time in clashes and in unison. If any makes real harmony, the best is one of those, and none of them scores lower. So no two groups are then always in unison at the best spacing.
- **A repair** never changes the rhythm or a locked note, and always lowers the score. It moves just one note and its copies, by at most a major third, to a pitch that the tune uses. No note moves twice in one run.
- **The choice of repairs.** A change that would take away real harmony is skipped. Each repair is the best single change of the rest. Repairs only stop short of `--changes` when none of those helps.
- **Phrases.** Every copy keeps the same pitches, lengths and locks as its phrase, and no repair changes which notes are in a phrase or a copy.
- **Clashes.** Each moment at which two groups clash is listed exactly once, and no other moment is. Each clash has the right groups, notes, places, length, interval and points, and is marked if it's at the wrap. The worst comes first, and they add up to the score.
- **The sound.** Every group sings the same sound twice, starting at its entry, and nobody is cut off. Each note fills exactly its place, and rests are silent. The groups stand from left to right, and the mix can't clip.
- **The right tune is used.** The ranking, the changes and the first verdict start from your tune as written. The list of clashes, the sound, the saved tune and any second verdict come from the tune with all its changes. All but the ranking use the best spacing, or the one that you asked for.
- **Your files,** within the limits above. `--out` only replaces an ordinary file after a check has found that it's empty or begins as a WAV does, and then it's replaced whole. It checks again after all the mixing. The tune is only saved if you give `--save-tune`, and only after the WAV. It only goes to a name that's free, or to one that a check has just found to be a stream such as `/dev/stdout`, or not an ordinary file. The WAV isn't touched until a check has found that the tune's name is one of those, or holds the tune already.

These are only tested:

- **Reading** the options and the tune, including its pitches, bar lines, phrases and copies. Also that, with `--changes 0`, phrases give the same report and WAV as the tune written out in full.
- **Turning the results into text.** The figures behind the report are proved, but not what it prints, such as bar numbers, percentages, the reason that's given for no real harmony and the verdicts' words. Nor is it proved that the printed or saved tune reads back with the right notes and phrases.
- **Turning the sound into a file:** that each note sounds at its pitch, and that the WAV is complete and well formed. Also that a tune is only refused as too long if a WAV can't hold it.
- **Saving:** that each file gets the name that you gave, that the tune and the WAV can't share a file, that no file changes if a name is refused from the start, and that a file which is left alone does hold the tune. Also that the second check on `--out` comes in time to save a tune, which names count as streams, which links lead nowhere, and that `--save-tune` changes nothing else in the WAV or the report.
- **Order:** how ties are broken, and the order of the spacings after the best.

The proofs are about runs that finish, and don't rule out a crash. Arithmetic that isn't proved safe is checked as the program runs, and stops it if it goes wrong.

Scores, rankings and repairs are also compared with a slow model on generated tunes, and repairs on tunes with phrases too. A script checks the built program's printed rankings, changes, clashes and verdicts against a second model, and another listens to its WAV.
