# Notes

## Open question
Should a neighbor be able to move to a channel that it found in use earlier in a pass of patching, and
that's since been freed? Today it can't, which saves searching again (see [Planning](#planning)). So a short
cell may win a higher channel than it otherwise would, and more demand may be left unmet. "A neighbor doesn't
go back…" in src/patch.tests is an example. Allowing it would change some plans.

## Rules that must always hold
The rules about a plan hold whether it's made afresh or re-planned, whatever was on the air.

1. Two cells closer than the reuse distance never share a channel, measured in exact hexagonal steps.
2. A cell is never assigned a channel that it forbids, or one that doesn't exist.
3. A pinned channel is never moved.
4. Assigned and unmet channels add up to each cell's demand.
5. No cell is left short while there's a channel that it could simply take.
6. The closest reuse that's printed for a channel really is its closest.
7. No printed plan has a dark cell that can take a channel, and serving one never leaves another dark.
   A cell is *dark* if its demand is at least 1 and it has no channel. It *can take* a channel that
   exists and that it doesn't forbid, if every cell closer than the reuse distance that has the channel
   has it unpinned, and has another too.
8. Of the channels that it can take, a dark cell takes the one that the fewest held cells must give up
   from the air, then the one that the fewest cells must give up from the air, then the fewest cells
   in all, and the lowest among equals. That applies even if more demand is then unmet.
9. Making the listed changes to the air gives exactly the plan that's printed and saved. A cell loses an
   on-air channel only for one of the seven reasons in README.md, truly given. At most `--retune N` are
   `moved`, and none from a held cell.
10. Without `--retune`, re-planning an unchanged scenario from its saved plan changes nothing.
11. When the re-plan without `--retune` meets all demand and lists nothing as `given up`, every N
    prints and saves just that plan, however long it takes to find that out.
12. Without `--from`, valid `hold` lines change nothing that's printed or saved.
13. A scenario is refused for its size just if its map would have more than 2,000,000 cells. Refusing an
    area of any size takes no more time or memory than reading the largest map.
14. The `--save` file is replaced whole or left untouched, and the scenario's named file is never
    overwritten. After a mistake, a wrong option or a file that can't be read or written, no plan is
    printed and no file is changed.

## Other rules

### Reading
- No number in a scenario may be beyond 1,000,000,000, which keeps the arithmetic exact. An area that
  reaches a coordinate beyond that is refused for it, and not for its size.
- A line ends with LF or CR LF. Any other line break within a line, such as a CR by itself or
  U+2028, is refused, even in a comment.
- A `lattice` is refused if its vectors lie on one line.
- Only the order of `demand` lines that overlap changes the plan. Bans and holds may overlap too, and
  the same pin given twice counts once.
- A plan on the air has comments, blank lines, cells and channel numbers as a scenario does, but no
  ranges. Order and repeats don't matter, and a cell may list no channels. A line that isn't UTF-8 is a
  bad line. An empty file is a plan with nothing on the air.

### Planning
- Steps are counted straight across the grid, even over cells that aren't on the map.
- When channels are scarce, every group is dealt one before any is dealt a second, and the groups with
  the most cells to serve come first. A group that's dealt none gets only what can be patched in, or
  what its dark cells can take.
- Channels are matched to groups 1,024 at a time, starting with those that the fewest cells forbid. So
  with more channels than that, a group may miss one that suits it, unless it's patched in or taken.
- A short cell wins the lowest channel whose moves can all be made and all fit what's left of the
  `--retune` allowance, even if a higher one would use less of it. If a channel's moves don't all fit,
  none of them is made, and the next channel is tried. This yields to rule 11: every N gives the re-plan
  without `--retune`, if that meets all demand and lists nothing as `given up`.
- Patching goes in passes. Each gives out the free channels, and then gives every cell that's still short
  a turn to win others. A neighbor that's asked to move doesn't try a channel again in the same pass once
  it has found it in use, even if it's since been freed. Until the next pass, that move can't be made.
- Dark cells take their turns a group at a time, from 0,0 outward. When all have had a turn, what they
  freed is patched in, and those that are still dark try again. Held cells' on-air channels are left
  alone until a whole round serves nobody. Then they may be taken, for one round.

### Re-planning
- The groups are those of the scenario's `lattice`, or else of the one that fits the air best. Others
  are tried only if demand is unmet and they fit it perfectly, or if more is unmet than there were
  channels on the air.
- With one demand everywhere, no pins or bans, and enough channels for every group, enlarging the map
  of a plan made afresh leaves nothing unmet. A saved plan doesn't name its lattice, so if the scenario
  had a `lattice` line, it needs to keep it.
- A channel counts as on the air only in the cell that had it, and still does if it leaves and comes
  back, so a held cell can't be moved off it then either.
- An on-air channel counts once toward `--retune`, however often it's moved, and counts even if it comes
  back. So Changes may list fewer than N as `moved` while a cell that one more move would help stays short.
- A held cell that's short still gains channels, and those may be moved like any others.
- A re-plan doesn't warn when planning afresh would do better.

### Printing and exiting
- Without `--from`, a channel that a dark cell took has a `+` unless it was dealt to that cell's group.
- A cell that's listed only as `moved` may end with fewer channels, if a dark cell took the one it moved to.
- Held cells have no mark in the output or the saved file.
- A pin that wasn't on the air is listed as `added`, and keeps its `*`.
- If several pairs tie for a channel's closest reuse, one is printed.
- In the drawing, a `:` stands for empty rows. A cell with too many channels to draw shows their count,
  as in `(15)`, and is listed under the map.
- A strip of the drawing ends before a gap of more than 100 empty columns, whatever `--width` allows.
  It always has at least one column, even if that's wider than `--width`.
- The plan stays saved if printing it then fails.
- If the system kills the command for using too much memory, it can't exit with 102.
