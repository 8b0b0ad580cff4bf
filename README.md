# Robot Shoving Arena

This command runs a programming club's robot contests, and is made so that nobody can call them unfair. Each member writes a robot for a tiny processor. The robots all sense, steer and shove at the same instant, until one remains on a crumbling platform. The organizer gets standings, and members can replay any bout to see what their robots did.

## Running a contest
Put each member's robot in one folder, as a file with the robot's name. The folder robots/ has four samples. From the top of this project, build the command, and give it every file in the folder:

    $ stet build -o tmp/arena
    $ tmp/arena tournament robots/*
    Rank  Robot  Points  Won  Drawn  Lost
       1  bull     1077  538      1    61
       2  sumo      903  451      1   148
       3  fox       412  206      0   394
       4  rock        8    4      0   596
    1200 bouts, seed 1

The tournament drew 100 sets of starting places. On each, every robot met every other from both places, so nobody was luckier than anyone else. In a bout, a robot gets 2 points for each rival that it outlasts, and 1 for each that falls in the same tick. Robots with equal points share a rank, and are listed by name. The same robots and options always give the same table.

These options change the tournament:
- `--rounds N` sets how many sets of places are drawn, and `--seed N` draws different ones.
- `--seats N` puts N robots in each bout, in place of two. Each round plays *every* way of seating them, which is 870 bouts for 30 robots in pairs, but 657,720 in fours.
- `--list` first prints each bout's places and its result.
- `--final N` then prints a blank line, `Final`, and a tournament of the first N robots in the table alone. It has the same seats, rounds, seed and `--list`, and no points are carried over. N is from the number of seats to the number of robots. Robots that tie for the last place all go through, so that a name never decides it, and the final then has more than N.

**From inside the folder, enter it by `./*`, or by `-- *` after the options,** as in `arena tournament --rounds 500 -- *`, and never by `*` alone. The command can't tell a member's file named `--seed=8` from an option that you typed, so such a name could change the winner. Before `--` it's an option, and after `--` it's a robot.

## Watching a bout
`bout` prints a replay of 2 to 121 robots, or just the ending and any traces with `--brief`:

    $ tmp/arena bout robots/bull.asm robots/fox.asm robots/sumo.asm --seed 3 --brief
    C sumo fell in tick 60
    A fox fell in tick 73
    B bull wins

`--seed` draws the places. To choose them, or to replay a bout from a tournament's list, give each robot an `--at` with its column, row and facing, counting from 1,1 in the northwest. This example also turns a robot's source into bytes:

    $ tmp/arena assemble robots/rock.asm > tmp/rock.bin
    $ tmp/arena bout tmp/rock.bin robots/sumo.asm --at 6,6,west --at 5,6,east

One bout is for watching, since a member who knows the seed can choose a start. Only a tournament ranks robots fairly.

## The game
The platform is 11 squares by 11. Its outer ring crumbles after every 20th tick, so after tick 100 only the middle is left. In a tick, every robot's program runs on the same view. Then all the moves are settled together, and whoever is off the platform falls.

A robot drives forward or backward, braces, turns a quarter on the spot, or coasts. Driving and bracing use the throttle's power, from 0 to 3, or what's left in the battery if that's less. The battery starts full at 16, pays for the power, and then gains 1.

1. **Chains.** Robots that touch in a line pass a push on. One that drives that way adds its power. One that drives against it or braces takes its power off. The others weigh nothing. A chain sets off only if some push is left at every link, and what's left at the front is its *surplus*. Nobody is ever pulled.
2. **Crossings.** A robot that's driving can't be shoved sideways. Any other gives way only along the axis on which the net push on it is greater, and along neither in a tie. A chain that meets a robot from the side stops short of it, and tries to take its square.
3. **Standoffs.** If several chains want one square, the greatest surplus gets it. In a tie, none does.
4. **Circles.** A chain can enter a square as the last robot of another leaves it. If that one is stopped, so is this. Chains that follow each other in a circle all move.

## Writing a robot
    ; Drives up to the edge, and turns right.
    look:   in a, edge_ahead
            jz a, turn
            out wheels, forward
            jump look
    turn:   out wheels, right
            jump look

The processor has four byte registers, `a` to `d`, which start at 0, and 256 bytes of memory for both program and data. The robot's file is loaded at address 0, where it starts, and the rest is zeros. Arithmetic and addresses wrap. A robot's tick ends when it writes to `wheels`. It also ends at a `wait` or after 32 instructions, and then the robot coasts. The next tick goes on from there.

An instruction is two bytes: `16 * operation + 4 * mode + r`, and an argument. The mode says how the argument gives the value v: 0 is the number itself (`7`), 1 is a register (`b`), 2 is the memory at a number (`[7]`), and 3 is the memory at a register (`[b]`). An argument names a register by its low two bits.

| | Instruction | Effect | | Instruction | Effect |
|-|-|-|-|-|-|
| 0 | `wait` | ends the tick | 8 | `less r, v` | r = 1 if r < v, or else 0 |
| 1 | `set r, v` | r = v | 9 | `store r, v` | the memory at v = r |
| 2 | `add r, v` | r = r + v | A | `in r, v` | r = input port v |
| 3 | `sub r, v` | r = r - v | B | `out port, v` | output port r = v |
| 4 | `and r, v` | r = r & v | C | `jump v` | goes to v |
| 5 | `or r, v` | r = r \| v | D | `jz r, v` | goes to v if r is 0 |
| 6 | `xor r, v` | r = r ^ v | E | `jnz r, v` | goes to v unless r is 0 |
| 7 | `shr r, v` | r = r >> v | F | `call r, v` | r = the next address, and goes to v |

| Port | Name | Holds |
|-|-|-|
| in 0 | `bumpers` | the sum of 1, 2, 4 and 8 for a robot ahead, right, behind and left |
| in 1 to 4 | `edge_ahead`, `edge_right`, `edge_behind`, `edge_left` | how many steps that way are still on the platform |
| in 5 | `battery` | from 1 to 16 |
| in 6 | `countdown` | the ticks until a ring crumbles, counting this one |
| out 0 | `wheels` | 0 `coast`, 1 `forward`, 2 `backward`, 3 `left`, 4 `right` or 5 `brace`. Anything else coasts |
| out 1 | `throttle` | the power, which starts at 1 and stays as it's set. More than 3 counts as 3 |

Other ports read 0 and ignore writes. In source, a number is decimal, hexadecimal (`0x1f`), a label, or the name of an input or a wheel command. But a wheel command as the whole value of `in` is a mistake, as in `in a, right`, and so is an input as the whole value of `out wheels`. `byte 1, 2` lays out data, and `;` starts a comment. LF, CR LF and a lone CR each end one line, and any comment on it, and a file may mix them. robots/ has four samples.

## Seeing inside a robot
`disassemble ROBOT` reads a robot as `bout` does, and prints source that assembles to exactly its bytes. Each pair of bytes gets a line, with its address as a comment. A pair that no instruction assembles to is data, as in `byte 193, 4 ; 6`, and so is an odd last byte.

    $ tmp/arena disassemble tmp/rock.bin | head -n 4
    in a, edge_ahead ; 0
    in b, edge_behind ; 2
    less b, a ; 4
    jnz b, 34 ; 6

`bout --watch NAME` traces every robot of that name in each tick that it acts, and can be repeated. `--ticks 7` or `--ticks 7-9` limits the traces to those ticks, from 1 to 100, but the whole bout is still played.

To trace a bout from a tournament, find it in the list. Then give `bout` its robots, and an `--at` for each of their places, in the same order:

    $ tmp/arena tournament robots/*.asm --list | grep -m 1 'bull at.*fox at'
    Round 1: bull at 11,3,west; fox at 1,10,north: bull wins in tick 69

    $ tmp/arena bout robots/bull.asm robots/fox.asm --at 11,3,west --at 1,10,north \
        --watch fox --ticks 69 --brief
    B fox in tick 69, at 6,8,south
      reads bumpers 4, edge_ahead 0, edge_right 2, edge_behind 4, edge_left 2, battery 5, countdown 12
      holds a 2, b 1, c 0, d 24, throttle 1
      30 (line 17): jump 0
      0 (line 2): in a, edge_ahead => a 0
      2 (line 3): in b, edge_behind => b 4
      4 (line 4): less b, a => b 0
      6 (line 5): jnz b, 32
      8 (line 6): in b, edge_behind => b 4
      10 (line 7): xor a, b => a 4
      12 (line 8): jnz a, 28
      28 (line 16): out wheels, right
      ends at wheels: turn right

    B fox fell in tick 69
    A bull wins

- The first three lines give things as the tick begins. The throttle is shown as it was written, even above 3.
- Each instruction that runs gets a line, with its address, worded from its bytes as they are just before it runs. It's never shown as data: bits that the processor ignores are left out, and output ports 2 and 3 are numbers.
- `=>` gives what it wrote to a register, the memory (`=> [200] 5`) or the throttle, even if nothing changed.
- `(line N)` appears if the robot came as source, that line's instruction was laid at that address, and both bytes are as they were assembled. Data from `byte` has no line.
- A tick `ends at wheels`, `ends at wait`, or `ends at the limit` if its 32nd instruction was neither. Then comes the action, with the power that was really used.

## Files and names
A robot is a file of up to 256 bytes, or assembly source if its name ends in `.asm`, in any mix of capital and small letters. Only the name decides: source saved as `ram.txt` or `ram.asm.txt` is played as bytes, with no warning, if it fits in 256. `assemble` takes source under any name.

Source can have at most 1,048,576 bytes, counted as they are in the file. A longer or endless file is a bad robot, in every command, and so is source that isn't UTF-8. The command exits with 1 for a bad robot, and with 2 for a bad command line or a file that can't be read.

A robot with no bytes still plays, and coasts. That includes source with only comments, a pipe that gives nothing, and the file that a failed `assemble x.asm > x.bin` leaves. So `bout` and `tournament` first say `arena: FILE: this robot is empty, so it will only coast` on standard error, once for each such entry, in the order given.

A robot is named after its file, without the folder or the extension, and keeps its capitals. A control character or a direction mark in a name is printed as U+FFFD.

A bout may have one name twice, but a tournament refuses two robots with one name. To compare names, it leaves out U+00AD, U+200B to U+200F, U+2060 and U+FEFF, which are invisible, and then any ordinary or no-break spaces (U+0020 and U+00A0) at either end. Names also clash if they're printed alike, whether those characters are left out before or after printing. So `x` followed by the direction mark U+200E clashes with `x`, and also with `x` followed by a tab. Capitals and inner spaces count. Other look-alikes, such as letters of another alphabet, aren't caught.

## Speed
A tournament of ordinary robots plays millions of bouts a second on each core. `slow/season.sh tmp/arena` times a club's season. These times are from four cores with AVX-512, where each run takes about 4 MB. With only AVX2 they're longer, and fours have been timed at 2.6 times as long.

| Tournament | Bouts | Time |
|-|-|-|
| 40 robots in pairs, 1,000 rounds | 1,560,000 | 18 ms |
| 20 in fours, 10 rounds | 1,162,800 | 61 ms |
| 40 in pairs, 100 rounds, with `--list` | 156,000 | 13 ms |

There are two engines, which give the same results, and src/engines.stet chooses between them. The **plain engine**, in src/, plays one bout at a time, at tens of thousands a second on each core. It's used by `bout`, by tournaments of six or more seats, and to list a round of over 16 million bouts. Other tournaments use the **batch engine**, in src/batch/:
- A *heat* plays 512 bouts at once, with one in each bit of a vector (lanes, scrum, robots, heat).
- Each program is compiled to a small logic circuit (logic, explorer, circuit). One that's too involved, as when it stores all over its memory, is interpreted. A field of those plays about a million bouts a second on each core, or only thousands if they take a different path in every bout.
- Bouts that come to the same state, or a turn of it, are merged and played once (relay, pairings).

A change to the game's rules has to be made in both. For shoving, change src/rules.stet too, and `stet prove` fails until both engines follow it.

## What's proved, and what's tested
What's *proved* has been checked by the compiler for every possible case, and what's *tested* has been tried on many examples. It's proved that robots which begin a tick on different squares of the platform never end it on the same one. It's also proved that, given how they push, they move just as the four rules of shoving say, and that those rules favor no order of the robots and no direction. A tournament's results as a whole are only tested, and that includes their not depending on the robots' names or order. The assembler, the replays and the wording of the output are only tested too.

The rest of this section gives the exact statements, some of which are about just one of the two engines above.

**Proved of the four rules of shoving,** for any number of robots. src/rules.stet states the rules for the proofs, and src/proofs/fairness.stet shows that:
- Neither the order of the robots, nor turning or mirroring the platform, changes anyone's step.
- A robot only moves if it, and the unbroken line that moves with it from behind, push more than they resist.
- Two robots never pass through each other.
- If two robots touch head on and drive with the same power, one with nobody behind it can't advance.

**Proved of the plain engine,** which plays `bout` and tournaments of six or more seats, for any robots:
- In a tick, every robot senses the same frozen view, acts on it, and takes just the step that the rules give it.
- After every tick, no two robots share a square, and all that haven't fallen are on the platform.
- Two bouts that differ only in the order of the entrants, or by a turn of the platform, stay alike after each tick, and end in the same tick.
- No bytes can crash a bout or stall it, and after tick 100 at most one robot is left.

**Proved of the batch engine,** which plays tournaments of two to five seats, so long as it's handed robots on different squares of the platform:
- Given which way and how hard each robot pushes, each takes just the step that the same rules give it. So the two engines shove alike, and neither favors a seat or a direction in doing so.
- A robot falls just if its step or a crumbling ring leaves it off the platform.
- After every tick, no two robots share a square.

**Proved of how the batch engine runs programs:**
- No bytes can crash the interpreter, or keep it from ending its tick.
- No bytes can crash the first half of compiling a program, which explores its paths (src/batch/explorer.stet), unless it runs out of stack. Working out where any one jump, store or lookup can go takes a limited number of steps.

**Proved of a `--watch` trace,** for any robot:
- The readings that are worked out for it are those that the robot senses in that tick.
- On the same readings, a traced processor ends its tick in the same state as an untraced one, and writes the same to the wheels.
- It records each instruction that runs, in order, with its address and its bytes as they were just before. What it records as written is there afterward, and no other register, memory or throttle has changed.

**Proved of choosing N finalists,** for any scores: a robot is chosen just if fewer than N have more points. So none is left out while one that did no better is chosen, and at least N are chosen.

**Proved of the command:** it never reads a file without setting a limit of 1,048,576 bytes or less. There's no limit on time, so a pipe can keep it waiting.

**Only tested,** mostly on real, random and hostile robots:
- The processor, the wheels and the battery do what this page says. The processor and the plain engine's shoving agree with slow versions that share no code with them.
- Robots start on the places that they're given, and the record of who fell when is right.
- The scores are right, they don't depend on names or order, and identical robots tie.
- In the batch engine, robots sense the same frozen view, and choose the same moves and power, as in the plain engine.
- The batch engine starts robots on different squares, and keeps them so when it pauses, turns or merges bouts. Whole bouts, the standings and the list are the same in both engines.
- Compiling a program finishes soon, and within its stack. No bytes crash the building or running of its circuit, or the rest of a tournament, where indexes and arithmetic are checked at run time.
- A trace is printed for the right robots and ticks, with the right words and line numbers, and leaves the rest of the replay as it was.
- The chosen finalists play and print just as they would alone, and nothing before the final changes.
- Source at the size limit is accepted and soon assembled, and a longer file is refused by name.
- Source that isn't UTF-8 is a bad robot, and so is one that names a wheel command as an input, or the reverse.
- Every empty robot in a contest is warned of, and a warning changes nothing else.
- A tournament is refused just if two names are the same, when they're compared as this page says.
- What `disassemble` prints assembles to the same bytes. That's tried on all 65,536 pairs, and on drawn robots of any size.
- The assembler, replays, the command line and the speed.
