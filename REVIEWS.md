# Reviews

## 2027-01-07, at 23ca3db
**No bug found.** All of this was tried on the built program, on a machine with AVX-512:
- **Tournaments.** 5,870 drawn fields of 2 to 6 seats, 41 million bouts in all, against a separate model of the game in C. The robots were random, mutated samples, self-rewriting, or jumped by their sensors, and some had enough rounds for bouts to be merged. Every listed result and every table agreed, with and without `--list`.
- **Bouts.** 5,600 bouts of 2 to 121 robots ended as in the model, and gave the same replay in another order. In 2 million traced ticks, the addresses, writes and endings agreed with a separate processor. Disassembled robots assembled to their bytes.
- **Finals.** 5,400 finals, some with twins, printed just what their robots alone did, and changed nothing before them.
- **Odd input.** The edges of `--final`, `--ticks`, `--at`, `--seed`, the bout count and the source limit. A byte order mark, UTF-16, odd spaces, long, non-UTF-8 and control-character names, links, pipes, a folder and a full disk.
- **Hostile robots.** A search of about 40,000 robots for one that's slow to compile found no crash, and none that took over 0.07 s.

### For the owner to decide
None of these breaks a rule in SPEC.md, README.md or NOTES.md, but each could hurt a user.
1. **A final can have more than N robots,** where the ticket says the first N. `tournament robots/*.asm test/club/*.asm --rounds 1 --final 2` plays a final of three, since hunter and sumo tie. With bull and three copies of rock, `--final 2` replays the whole tournament. It's the open question in NOTES.md.
2. **Two robots can have names that look the same.** Save rock as `bull .asm`, or with a zero-width space after `bull`, and enter it with bull and fox. The table shows `bull` both first and last, and the check for a repeated name doesn't refuse it.
3. **Source under another name is ranked as bytes, with no warning.** The same two lines of source scored 378 as `ram.txt` and 22 as `ram2.asm`, in one tournament. A space after `.asm` does it too. An earlier ticket chose this.
4. **A pipe can hold up a contest, or enter an empty robot.** A named pipe with no writer kept `tournament` waiting until it was killed. `cat bull.bin | arena bout /dev/stdin /dev/stdin` plays bull against a robot that only coasts, and says nothing. Pipes are allowed on purpose.
5. **Speed has two cliffs,** both named in README.md, and both still above thousands of bouts a second. With five seats, `--list` takes under 2 s a round for 29 robots, but 52 s for 30. And adding one robot that has to be interpreted to the 12 samples took a million rounds from 0.03 s to 3.3 s.

## 2027-01-07, at 2da7b47
**No bug found.** This review looked where the one above didn't:
- **Other builds.** The plain build, the release and a build with only AVX2, on 1 to 4 cores, printed just what the plain engine did for 344 tournaments of 35 million bouts. Their rounds were at the counts where the batch engine changes its method. Processors without AVX2, and ARM, weren't tried.
- **Every move, not only the result.** A separate caller ran 305,000 drawn robots with subroutines, counted loops, tables and patched code, on drawn readings. In each of 100 ticks, the circuit or the interpreter gave the plain processor's orders.
- **The replay's text.** 1,553 replays of 2 to 121 robots were rebuilt from their traces, and their pictures, notes, quiet ticks and falls matched to the byte. The readings agreed with the places.
- **The assembler.** 51,000 drawn sources, with odd labels, spacing and numbers, gave the known bytes, or the line of the one planted mistake.
- **Size.** 4,104 robots got the totals that their pairs predict. Copies of a robot tied among 360 robots in threes, 48 in fives, and over 2^31 rounds. The draw of places was even, and seeds 1 and 2 were unrelated.
- **Robots that are slow to play.** The worst of a search of 13,000 still played 2,300 bouts a second on one core.
- **Output and files.** A pipe, socket or terminal that wasn't read for 70 s lost nothing. A signal, a closed output or a full one never exited with 0. Emptying or removing a robot's file during a tournament didn't change its final.

### For the owner to decide
The five above still stand. None of these is a wrong answer under SPEC.md, README.md or NOTES.md either.
1. **A failed `assemble` leaves a robot that gets ranked.** Change `jump look` to `jump lok` in bull, and run `arena assemble bull.asm > mine.bin`, as README.md shows. It reports the mistake, but the shell has made an empty `mine.bin`. Against fox and rock, that scores 0 with no warning, where bull scores 788. An earlier ticket chose to let an empty file play, and a warning would keep to that.
2. **A member's file name can be taken for an option.** Put files named `--rounds=1` and `--seed=8` in a folder with the four samples, and run `arena tournament *` there. Sumo beats bull, who otherwise wins, and only the last line, `12 bouts, seed 8`, shows why. Any command has this trouble. `./*`, `-- *` and README.md's `robots/*.asm` are safe, but nothing tells an organizer so.
3. **A wheel command is accepted as a sensor, and reads the wrong side.** `in a, right` assembles to `in a, edge_left`, and `in a, left` to `in a, edge_behind`. README.md allows any name as a number, but a member who means the edge on that side isn't told.
4. **With only AVX2, fours are slower than README.md says.** It says up to twice as long. With `slow/season.sh PROGRAM 30`, they took 4.3 s when built with `--no-avx512`, and 1.65 s otherwise.
