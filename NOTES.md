# Notes

## Open questions about the spec
SPEC.md is a short brief. These are the choices that the club is likeliest to want changed.
- **What if nobody falls?** The platform's outer ring crumbles at fixed ticks, until one square is left. If the last robots fall in the same tick, nobody remains, and they draw.
- **Where do unequal forces come from?** A robot chooses its power, from 0 to 3, and pays for it from a battery. With one fixed force, two robots that met head on could only stand off.
- **Can a robot be shoved sideways while it drives?** No. A chain that runs into its side waits for it to leave, which is also what lets a circle turn.

## Rules that must always hold
1. Two robots never occupy one square.
2. The order in which entrants are listed never changes a bout with the same starting places.
3. A chain moves only when the push behind it exceeds the resistance, and equal forces cancel.
4. Every robot acts on the same frozen view, and no compass direction is favored.
5. No robot's bytes can crash or stall a contest, and every bout ends.
6. In a tournament, everyone gets the same starts against the same field, so the standings depend on the robots' bytes and not on their names or their order.
