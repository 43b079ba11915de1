# Notes

## Open questions
- **Who chooses the two lattice vectors?** SPEC.md can be read either way. The command finds them,
  unless the scenario gives its own.
- **Is the reuse distance itself far enough?** Yes: SPEC.md only rules out cells that are *closer*.
  With a distance of 3, cells 3 steps apart may share a channel.
- **What if the pins break a rule?** A pin may be forbidden in its cell, too close to another pin, or
  one more than its cell's demand. No plan could keep every rule then, so the scenario is refused.
- **Must the unmet demand be the least possible?** SPEC.md doesn't ask for that, and the problem is
  NP-hard. The command makes a good plan, and doesn't promise the best.
- **Should a cell with no channel take one from neighbors that have several?** Today it doesn't, since
  patching never costs a cell a channel. With `channels 4`, `reuse 2`, `demand 2 at 0,0 radius 1`,
  `forbid 1-2 at 1,0` and `forbid 3-4 at 0,-1`, cell 1,0 gets none, and two of its neighbors get 1 and
  4. Taking 4 from them would serve every cell, but leave more demand unmet in all.
- **Should a map's size have a limit?** SPEC.md gives none, so only memory limits it. A mistyped
  `radius 10000` asks for 300 million cells and takes gigabytes each second, so the system may kill the
  command before it can exit with 102. A limit would refuse that line by its number.

## Rules that must always hold
1. Two cells closer than the reuse distance never share a channel, measured in exact hexagonal steps.
2. A cell is never assigned a channel that it forbids, or one that doesn't exist.
3. A pinned channel is never moved.
4. Assigned and unmet channels add up to each cell's demand.
5. No cell is left short while there's a channel that it could simply take.
6. The closest reuse that's printed for a channel really is its closest.

## Other rules
- Steps are counted straight across the grid, even over cells that aren't on the map.
- No number in a scenario may be beyond 1,000,000,000, which keeps the arithmetic exact.
- The command exits with 102 if memory runs out, unless the system kills it first.
- A line ends with LF or CR LF. Any other line break within a line, such as a CR by itself or
  U+2028, is refused, even in a comment.
- A `forbid` is refused if it names a channel that doesn't exist, or no cell of the map, since that's
  likely to be a typing mistake. Its area may reach past the map's edge.
- A `lattice` is refused if its vectors lie on one line, or it repeats closer than the reuse distance.
- Only the order of `demand` lines that overlap changes the plan. The same pin given twice counts once.
- When channels are scarce, every group is dealt one before any is dealt a second, and the groups with
  the most cells to serve come first. A group that's dealt none gets only what can be patched in.
- Channels are matched to groups 1,024 at a time, starting with those that the fewest cells forbid. So
  with more channels than that, a group may miss one that suits it, unless it's patched in.
- Patching may move a cell off its pattern's channel, but never leaves it with fewer channels.
- If several pairs tie for a channel's closest reuse, one is printed.
- In the drawing, a `:` stands for empty rows. A cell with too many channels to draw shows their count,
  as in `(15)`, and is listed under the map.
- A strip of the drawing ends before a gap of more than 100 empty columns, whatever `--width` allows.
  It always has at least one column, even if that's wider than `--width`.
