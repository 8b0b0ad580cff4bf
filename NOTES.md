# Notes

## Open questions about the spec
None.

## Rules that must always hold
1. Two robots never occupy one square.
2. A chain moves only when the push behind it exceeds the resistance, and equal forces cancel.
3. Every robot acts on the same frozen view, and no compass direction is favored.
4. The order in which entrants are listed never changes a bout with the same starting places. In a tournament, everyone gets the same starts against the same field, so the standings depend on the robots' bytes and not on their names or their order.
5. No member's file can crash or stall a contest by what's in it. However large it is, reading it takes little time and memory, and every bout ends.
6. A bout has the same result in a tournament as it has by itself, whichever engine plays it.
7. The same source gives the same robot, or the same mistake on the same line, however its lines end and however `.asm` is capitalized, so long as it's within the size limit.
8. For any robot, assembling what `disassemble` prints gives exactly its bytes.
9. Watching never changes a bout, and a trace shows just what the robot really read and ran.
10. A final prints just what a tournament of its robots alone would print, and asking for one changes nothing that's printed before it.
11. No empty robot plays without a warning, and a warning never changes standard output or the exit status, even if it can't be written.
12. A table never shows two robots under one name, as README.md compares names.

## Other rules that a user would notice
**The game**
- Driving with no power is the same as coasting. Power is paid for even if the robot is stopped.
- A robot that drives off the edge and one whose square crumbles in that tick fall together.
- If the last robots fall in the same tick, nobody remains, and each of those has a draw.
- Drawn places can be anywhere on the platform, facing any way.
- `bout --seed N` uses the places of round 1 of a tournament with that seed, and deals them in the order of the robots' bytes. With `--at`, the seed is ignored.

**Names**
- The refusal of a repeated name gives what's left of it after the comparison, which may be nothing.
- `--watch` takes a name as the replay prints it, with the same capitals. A name given twice counts once.

**Replays**
- A replay letters the robots in the reading order of their starting squares, with two letters each if there are more than 26.
- A replay draws a tick only if someone moves or falls, or a ring crumbles. Other ticks get a line, which repeats share, unless the tick has a trace.
- A tick's traces come in letter order, just before its picture or line, and each is a paragraph.
- `--ticks` applies to every watched robot. Ticks after the bout's end have no trace.

**Warnings and refusals**
- A robot that's all zeros isn't empty, and gets no warning. A final doesn't repeat a warning, and `assemble` and `disassemble` don't warn.
- A command that's refused gives only its refusal, with no warning and nothing on standard output.
- If `--seed`, `--ticks` or `--final` is given twice, only the last one is looked at.
- These are bad command lines: watching a name that no robot has, `--ticks` without `--watch`, and ticks that are malformed, backward or out of range. So is a `--final` that's out of range, even if a robot is bad too.
- A file named just `-` is a bad command line, even after `--`, and the message says to write `./-`.
- Source that's over the size limit is refused for its size, even if it isn't UTF-8 either.
- A robot's file may be a pipe, which makes the command wait until its writer ends or passes the size limit.
- A tournament is refused if its number of bouts doesn't fit in 63 bits. Any smaller one is played, however long it takes.
