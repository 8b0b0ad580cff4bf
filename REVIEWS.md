# Reviews

## 2027-01-07, at 23ca3db
**No bug found.** All of this was tried on the built program, on a machine with AVX-512:
- **Tournaments.** 5,870 drawn fields of 2 to 6 seats, 41 million bouts in all, against a separate model of the game in C. The robots were random, mutated samples, self-rewriting, or jumped by their sensors, and some had enough rounds for bouts to be merged. Every listed result and every table agreed, with and without `--list`.
- **Bouts.** 5,600 bouts of 2 to 121 robots ended as in the model, and gave the same replay in another order. In 2 million traced ticks, the addresses, writes and endings agreed with a separate processor. Disassembled robots assembled to their bytes.
- **Finals.** 5,400 finals, some with twins, printed just what their robots alone did, and changed nothing before them.
- **Odd input.** The edges of `--final`, `--ticks`, `--at`, `--seed`, the bout count and the source limit. A byte order mark, UTF-16, odd spaces, long, non-UTF-8 and control-character names, links, pipes, a folder and a full disk.
- **Hostile robots.** A search of about 40,000 robots for one that's slow to compile found no crash, and none that took over 0.07 s.

### For the owner to decide
None of these breaks a rule in SPEC.md, README.md or NOTES.md, but each could hurt a user.
1. **A final can have more than N robots,** where the ticket says the first N. `tournament robots/*.asm test/club/*.asm --rounds 1 --final 2` plays a final of three, since hunter and sumo tie. With bull and three copies of rock, `--final 2` replays the whole tournament. It's the open question in NOTES.md.
2. **Two robots can have names that look the same.** Save rock as `bull .asm`, or with a zero-width space after `bull`, and enter it with bull and fox. The table shows `bull` both first and last, and the check for a repeated name doesn't refuse it.
3. **Source under another name is ranked as bytes, with no warning.** The same two lines of source scored 378 as `ram.txt` and 22 as `ram2.asm`, in one tournament. A space after `.asm` does it too. An earlier ticket chose this.
4. **A pipe can hold up a contest, or enter an empty robot.** A named pipe with no writer kept `tournament` waiting until it was killed. `cat bull.bin | arena bout /dev/stdin /dev/stdin` plays bull against a robot that only coasts, and says nothing. Pipes are allowed on purpose.
5. **Speed has two cliffs,** both named in README.md, and both still above thousands of bouts a second. With five seats, `--list` takes under 2 s a round for 29 robots, but 52 s for 30. And adding one robot that has to be interpreted to the 12 samples took a million rounds from 0.03 s to 3.3 s.
