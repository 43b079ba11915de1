# Notes

## Open questions
1. May a re-plan that needs `--retune` ever take more than twice as long as a single pass? Rule 18 needs
   the plan without `--retune`, which can be far slower to make if it meets a shortage. That try stops
   early when one cell plainly can't be satisfied. In other cases rule 18 wins over the time.

## Rules that must always hold
1. Two cells closer than the reuse distance never share a channel, measured in exact hexagonal steps.
2. A cell is never assigned a channel that it forbids, or one that doesn't exist.
3. A pinned channel is never moved.
4. Assigned and unmet channels add up to each cell's demand.
5. No cell is left short while there's a channel that it could simply take.
6. The closest reuse that's printed for a channel really is its closest.
7. No printed plan has a dark cell that can take a channel. A cell is *dark* if its demand is at least
   1 and it has no channel. It *can take* a channel that exists and that it doesn't forbid, if every
   cell closer than the reuse distance that has the channel has it unpinned, and has another too.
8. Serving a dark cell never leaves another cell dark.
9. A scenario is refused for its size just if its map would have more than 2,000,000 cells.
10. A cell loses an on-air channel only for one of the seven reasons in README.md, truly given, and at
    most `--retune N` are `moved`.
11. Making the listed changes to the air gives exactly the plan that's printed and saved. It keeps
    rules 1 to 8, whatever was on the air.
12. Without `--retune`, re-planning an unchanged scenario from its saved plan changes nothing.
13. The `--save` file is replaced whole or left untouched. After a mistake, or a file that can't be
    read or written, no plan is printed or saved.
14. No held cell ever has a channel listed as `moved`.
15. Without `--from`, valid `hold` lines change nothing that's printed or saved.
16. A refused command changes no file, and the scenario's named file is never overwritten.
17. Of the channels that it can take, a dark cell takes the one that the fewest held cells must give up
    from the air, then the one that the fewest cells must give up from the air, then the fewest cells
    in all, and the lowest among equals. That applies even if more demand is then unmet.
18. When the re-plan without `--retune` meets all demand and lists nothing as `given up`, every N
    prints and saves just that plan.

## Other rules
- The command finds the two lattice vectors, unless the scenario gives its own.
- The reuse distance itself is far enough. With a distance of 3, cells 3 steps apart may share a channel.
- A scenario is refused if a pin is forbidden in its cell, too close to another pin, or one more than
  its cell's demand, since no plan could keep every rule then.
- The unmet demand needn't be the least possible. The command makes a good plan, and doesn't promise
  the best.
- Steps are counted straight across the grid, even over cells that aren't on the map.
- No number in a scenario may be beyond 1,000,000,000, which keeps the arithmetic exact.
- The first `demand` line that would bring the map above 2,000,000 cells is refused by its number. A
  cell counts once, even if its demand is 0. Refusing an area of any size takes no more time or memory
  than reading the largest map. A `forbid` or a `hold` adds no cells, so this doesn't limit its area.
- An area that reaches a coordinate beyond 1,000,000,000 is refused for that, and not for its size.
- The command exits with 102 if memory runs out, unless the system kills it first.
- A line ends with LF or CR LF. Any other line break within a line, such as a CR by itself or
  U+2028, is refused, even in a comment.
- A `forbid` is refused if it names a channel that doesn't exist, or no cell of the map, since that's
  likely to be a typing mistake. Its area may reach past the map's edge.
- A `lattice` is refused if its vectors lie on one line, or it repeats closer than the reuse distance.
- Only the order of `demand` lines that overlap changes the plan. The same pin given twice counts once.
- When channels are scarce, every group is dealt one before any is dealt a second, and the groups with
  the most cells to serve come first. A group that's dealt none gets only what can be patched in, or
  what its dark cells can take.
- Channels are matched to groups 1,024 at a time, starting with those that the fewest cells forbid. So
  with more channels than that, a group may miss one that suits it, unless it's patched in or taken.
- Patching may move a cell off its pattern's channel, but never leaves it with fewer channels.
- Dark cells take their turns a group at a time, from 0,0 outward. When all have had a turn, what they
  freed is patched in, and those that are still dark try again. Held cells' on-air channels are left
  alone until a whole round serves nobody. Then they may be taken, for one round.
- Serving dark cells doesn't change the lattice or the Pattern table. Without `--from`, a taken channel
  has a `+` unless it was dealt to that cell's group.
- If several pairs tie for a channel's closest reuse, one is printed.
- In the drawing, a `:` stands for empty rows. A cell with too many channels to draw shows their count,
  as in `(15)`, and is listed under the map.
- A strip of the drawing ends before a gap of more than 100 empty columns, whatever `--width` allows.
  It always has at least one column, even if that's wider than `--width`.
- A plan on the air lists single channels, and no ranges. A line that isn't UTF-8 is a bad line. An
  empty file is a plan with nothing on the air.
- A channel counts as on the air only in the cell that had it. It counts once toward `--retune`,
  however often it's moved from there, and counts even if it comes back. So Changes may list fewer
  than N as `moved` while a cell that one more move would help stays short.
- A re-plan doesn't warn when planning afresh would do better.
- Held cells have their turns in step 2 before the others, but after the pins. So a held cell drops a
  channel that's pinned too close to it.
- If a held cell loses an on-air channel and gets it back, that channel can't be moved either.
- A `hold` is refused if it covers no cell of the map. A cell whose demand is 0 is on the map.
- Where rule 18 doesn't apply, a short cell wins the lowest channel whose moves all fit the allowance,
  even if a higher one would cost less. If they don't all fit, nobody moves.
- With one demand everywhere, no pins or bans, and enough channels for every group, enlarging the map
  of a plan made afresh leaves nothing unmet. A saved plan doesn't name its lattice, so if the scenario
  had a `lattice` line, it needs to keep it.
- In a re-plan, the groups are those of the scenario's `lattice`, or else of the one that fits the air
  best. Others are tried only if demand is unmet and they fit it perfectly, or if more is unmet than
  there were channels on the air.
- A pin that wasn't on the air is listed as `added`, and keeps its `*`.
- The plan stays saved if printing it then fails.
