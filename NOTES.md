# Notes

## Open questions about the spec
None.

## Rules that must always hold
1. Two robots never occupy one square.
2. The order in which entrants are listed never changes a bout with the same starting places.
3. A chain moves only when the push behind it exceeds the resistance, and equal forces cancel.
4. Every robot acts on the same frozen view, and no compass direction is favored.
5. No robot's bytes can crash or stall a contest, and every bout ends.
6. In a tournament, everyone gets the same starts against the same field, so the standings depend on the robots' bytes and not on their names or their order.
7. A bout has the same result in a tournament as it has by itself, whichever engine plays it.
8. The same source gives the same robot, or the same mistake on the same line, however its lines end and however `.asm` is capitalized, so long as it's within the size limit.
9. However large a member's file is, reading it takes little time and memory.
10. Watching never changes a bout, and a trace shows just what the robot really read and ran.
11. For any robot, assembling what `disassemble` prints gives exactly its bytes.
12. A final prints just what a tournament of its robots alone would print.
13. Asking for a final changes nothing that's printed before it.
14. No empty robot plays without a warning, and a warning never changes standard output or the exit status.
15. A table never shows two robots under one name, as README.md compares names.

## Other rules that a user would notice
- The platform's outer ring crumbles at fixed ticks, until one square is left. If the last robots fall in the same tick, nobody remains, and they draw.
- A robot chooses its power, from 0 to 3, and pays for it from a battery.
- A robot that drives can't be shoved sideways. A chain that runs into its side waits for it to leave.
- A robot is named after its file, without the folder or the extension, and keeps its capitals. A bout may have the same robot twice, but a tournament refuses two with one name.
- A control character or a direction mark in a name is printed as U+FFFD. Names are compared both as they're given and as they're printed, so `x` and U+200E clashes with `x`, and also with `x` and a tab.
- The refusal of a repeated name gives what's left of it after the comparison, which may be nothing.
- A replay letters the robots in the reading order of their starting squares, with two letters each if there are more than 26.
- A replay draws a tick only if someone moves or falls, or a ring crumbles. Other ticks get a line, which repeats share, unless the tick has a trace.
- A tick's traces come in letter order, just before its picture or line, and each is a paragraph.
- `--watch` takes a name as the replay prints it, with the same capitals. A name given twice counts once.
- `--ticks` applies to every watched robot. If it's given twice, the last one counts, as with `--seed`. Ticks after the bout's end have no trace.
- A name that no robot has, `--ticks` without `--watch`, and ticks that are malformed, backward or outside 1 to 100 are bad command lines, which print nothing on standard output.
- `bout --seed N` uses the places of round 1 of a tournament with that seed, and deals them in the order of the robots' bytes, so it isn't fair by itself. With `--at`, the seed is ignored.
- Drawn places can be anywhere on the platform, facing any way.
- Only a robot with no bytes is warned of, and not one that's all zeros. A file that's entered twice is warned of twice, and if standard error can't be written, the contest goes on.
- A final doesn't repeat a warning, a command that's refused gives only its refusal, and `assemble` and `disassemble` don't warn.
- A file named just `-` is a bad command line, even after `--`, and the message says to write `./-`.
- A robot's file may be a pipe, which makes the command wait until its writer ends or passes the size limit.
- Source that's over the size limit is refused for its size, even if it isn't UTF-8 either.
- Driving with no power is the same as coasting. Power is paid for even if the robot is stopped.
- A robot that drives off the edge and one whose square crumbles in that tick fall together.
- In the standings, a draw is a bout in which the robot was among the last to fall and nobody remained. Robots with equal points share a rank, and are listed by name.
- A tournament is refused if its number of bouts doesn't fit in 63 bits. Any smaller one is played, however long it takes.
- `--final N` takes every robot whose rank is N or better, so a tie for the last place lets them all through, with no tie-break.
- An N that's below the number of seats or above the number of robots is a bad command line, even if a robot is bad too. If `--final` is given twice, only the last one is looked at.
