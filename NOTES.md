# Notes

## Open questions
- **Who chooses the two lattice vectors?** SPEC.md can be read either way. The command finds them,
  unless the scenario gives its own.
- **Is the reuse distance itself far enough?** Yes: SPEC.md only rules out cells that are *closer*.
  With a distance of 3, cells 3 steps apart may share a channel.
- **What if the pins break a rule?** A pin may be forbidden in its cell, too close to another pin, or
  one more than its cell's demand. No plan could keep every rule then, so the scenario is refused.
- **Must the unmet demand be the least possible?** SPEC.md doesn't ask for that, and the problem is
  NP-hard. The command makes a good plan, and doesn't promise the best.

## Rules that must always hold
1. Two cells closer than the reuse distance never share a channel, measured in exact hexagonal steps.
2. A cell is never assigned a channel that it forbids, or one that doesn't exist.
3. A pinned channel is never moved.
4. Assigned and unmet channels add up to each cell's demand.
5. No cell is left short while there's a channel that it could simply take.
6. The closest reuse that's printed for a channel really is its closest.
