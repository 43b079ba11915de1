# hexplan

Assigns radio channels to hexagonal cells, so that cells that share a channel stay far enough apart.
It lays a repeating pattern from two lattice vectors, and then patches in more channels where demand
is higher. It prints the map, the closest reuse of each channel and any demand left unmet. It can
also save a plan, and later change only what must change.

    stet release -o out/hexplan
    out/hexplan examples/city.txt
    out/hexplan --list < examples/city.txt      # a table in place of the drawing
    out/hexplan --width 40 examples/city.txt    # cut the drawing into strips this wide (100 by default)

It exits with 0 if it printed a plan, even one that leaves demand unmet. It exits with 1 for a mistake
in the scenario or the plan on the air, 2 for a wrong option or a file that it can't read or write, 3 if
output was lost, and 102 if memory ran out. A closed pipe, as with `| head`, ends it quietly with 141.
An option that's given twice is a wrong option, even with the same value.

## An example

This is examples/coast.txt, and what `out/hexplan examples/coast.txt` prints:

```
# Two columns of cells along a coast, with a busy port.
channels 4
reuse 2

demand 1 at 0,0 to 1,2
demand 3 at 1,1
forbid 1 at 0,0
pin 2 at 0,2
```
```
6 cells, 4 channels, reuse distance 2
Demand 8 = 7 assigned + 1 unmet

Pattern: repeats along 1,1 and -1,2 in 3 groups
group of  cells  channels
0,0           2  3
0,1           2  1
1,0           2  2

Map (* pinned, + patched in, !N unmet)
  _____
 / 0,0 \
/   3   \_____
\       / 1,0 \
 \_____/   2   \
 / 0,1 \       /
/   1   \_____/
\       / 1,1 \
 \_____/  3 4+ \
 / 0,2 \   !1  /
/   2*  \_____/
\       / 1,2 \
 \_____/   1   \
       \       /
        \_____/

Closest reuse
channel  cells  steps  between
      1      2      2  0,1 and 1,2
      2      2      2  0,2 and 1,0
      3      2      2  0,0 and 1,1
      4      1      -  not reused

Unmet demand
cell  demand  assigned  unmet  channels
1,1        3         2      1  3 4+
```

## Scenarios

A cell is written `Q,R`, in axial coordinates. Adding 1 to Q leads to the lower right, and adding 1
to R leads down. A `#` starts a comment.

| Line | Meaning |
|-|-|
| `channels 12` | The channels are 1 to 12. This is required. |
| `reuse 3` | Cells that share a channel are at least 3 steps apart. This is required. |
| `demand 2 at AREA` | These cells are on the map, and need 2 channels each. A later line replaces an earlier demand. At least one is required. |
| `forbid 2 5-7 at AREA` | These cells can't use channels 2, 5, 6 or 7. |
| `pin 4 9 at 0,0` | This cell keeps channels 4 and 9, which count toward its demand. |
| `hold AREA` | With `--from`, `--retune` never moves these cells' on-air channels. They still yield to a pin, and as a last resort to a cell that has no channel. Without `--from`, the line is only checked. |
| `lattice 2,1 -1,3` | The pattern repeats along these vectors. Without this line, the command finds them. |

An AREA is one cell (`0,0`), all cells within some steps of one (`0,0 radius 4`), or all whose Q and
R lie between two corners' (`0,0 to 5,2`).

A map has at most 2,000,000 cells, and the first `demand` line that would bring it above that is a
mistake. A cell counts once, however many lines cover it, and counts even if its demand is 0. A
`forbid` or a `hold` adds no cells, so its area may be of any size, but it has to cover a cell of the map.
No area may reach a coordinate beyond 1,000,000,000.

## How it plans

1. The pins go in first.
2. The lattice sorts the cells into groups that repeat. Each group is dealt enough channels for the
   median demand, as far as they go, and they're matched to the groups to suit the pins and bans.
3. Cells that are still short take free channels, one each in turn. When none is free, neighbors
   move to other channels if that makes room.
4. If demand is left unmet, it tries up to two more lattices, and keeps the best plan. That may not
   be the best possible.
5. Dark cells are served, even if more demand is then unmet in all. A cell is *dark* if its demand is
   at least 1 and it has no channel. It *can take* a channel that exists and that it doesn't forbid,
   if every cell closer than the reuse distance that has the channel has it unpinned, and has another
   too. It takes one: the one that the fewest cells must give up, and the lowest among equals. What
   that frees is patched in as in step 3, and this goes on until no dark cell can take a channel.

With 24 channels, 10,000 cells take about 0.1 s, and a million take about 20 s
and 1 GB. A shortage all over the map often takes 5 to 20 times as long, and can be far slower:

- `channels 24 / reuse 4 / demand 2 at 1,1 to 500,500` took 1 s, and 95 s with `lattice 5,0 0,6`, which
  causes a shortage.
- It's worse with many channels. `reuse 30 / demand 2 at 1,1 to 160,160` took 0.1 s with 1,400 channels,
  and 30 s with 700.
- Serving dark cells all over the map about doubles the time. If bans are laid out so that each dark
  cell can only be served after the one before, it grows with that chain's length times the map's size.
  A row of 12,000 such cells takes 15 s, and a chain of 100 adds 12 s on a map of 500,000.

Pinning cells to what they were given takes at most about twice as long, however many channels that
pins. The exception is a great many pinned cells that are mixed in among unpinned ones, at a long reuse
distance. With `reuse 20`, a scattered tenth of the map took just over twice as long, and half took 6 times.

## Saving and re-planning

Save the example's plan, ban a channel that's in use, and plan again from what's on the air:

    cp examples/coast.txt coast.txt
    out/hexplan coast.txt --save air.txt
    echo 'forbid 1 at 1,2' >> coast.txt
    out/hexplan coast.txt --list --from air.txt --save air.txt

The first run saves a line for each cell that has channels:

```
0,0 3
0,1 1
0,2 2
1,0 2
1,1 3 4
1,2 1
```

The second prints Changes in place of the Pattern, and a `+` marks an unpinned channel that's new to its
cell. The ban left 1,2 dark, so the port gave up a channel for it. The output begins:

```
6 cells, 4 channels, reuse distance 2
Demand 8 = 6 assigned + 2 unmet

Changes: 2 dropped, 1 added, in 2 cells
cell  channel  change
1,1         3  given up
1,2         1  forbidden
1,2         3  added

Map (* pinned, + new)
cell  demand  assigned  unmet  channels
0,0        1         1      0  3
0,1        1         1      0  1
0,2        1         1      0  2*
1,0        1         1      0  2
1,1        3         1      2  4
1,2        1         1      0  3+
```

`--save` writes the plan before it's printed, and replaces the file whole or not at all. It may name the
`--from` file, but naming the scenario's file, by any spelling or link, is refused with 2. A scenario on
standard input isn't checked, so `hexplan --save coast.txt < coast.txt` does overwrite it.

In a `--from` file, comments, blank lines, cells and channel numbers are as in a scenario. Order and
repeats don't matter, and a cell may list no channels. Nothing marks the file's end, so one that was
cut short is believed: cells whose lines were lost are planned as new, and `0,0 12` cut to `0,0 1` means
channel 1. With `--from`, it plans like this:

1. The pins go in first.
2. On-air channels are kept, cell by cell in `--list` order, lowest first. Held cells have their turns
   before the others. A channel is dropped for the first of these reasons that applies: `off the map`,
   `no such channel`, `forbidden`, `too close` (to a cell that has it by then), `over demand` (the cell
   is full by then).
3. Short cells take free channels, first those that their group has on the air, in the lattice that fits
   the air best. So new cells continue the pattern.
4. Neighbors move aside whenever that wins a channel and fits the allowance. In all, at most N on-air
   channels leave their cells this way, with the reason `moved`. `--retune N` sets N, from 0, the
   default, to 1,000,000,000. Moving other channels costs nothing. A held cell's on-air channels are
   never moved, whatever N is.
5. Dark cells are served, whatever N is. What they take has the reason `given up`. Moves after that
   still count toward N. A dark cell takes the channel that the fewest held cells must give up from the
   air, then the one that the fewest cells must give up from the air, then the fewest cells in all, and
   the lowest among equals, even if more demand is then unmet. A held cell gives up an on-air channel
   only as a last resort, to a dark cell that can take no other.

If the re-plan without `--retune` meets all demand and lists nothing as `given up`, every N prints and
saves just that plan. Otherwise the allowance may be spent even where it gains nothing.

A channel that leaves a cell and comes back isn't listed, and one that leaves twice shows its last reason.
A cell that's listed only as `moved` may end with fewer channels, if a dark cell took the one it moved to.

A line such as `hold 0,0 radius 2` makes the map's cells in that area *held*, as for a hospital or a
gateway. There may be many such lines, anywhere, and they may overlap. A held cell that's short still
gains channels, and those may be moved like any others. Held cells have no mark in the output or the
saved file.

A hold is weaker than a pin, and a held cell can lose every channel that it had on the air. It doesn't
stop the drops of step 2, so it yields to a pin that's too close. As a last resort it yields to a dark
cell too, even where a larger `--retune` would have spared it. A `pin` prevents that.

Re-planning takes about as long as planning afresh: 13 s and 1.6 GB against 12 s and 1.5 GB, to plan and
save 2,000,000 cells. But what's kept can itself cause a shortage that a fresh plan wouldn't have, and
then it takes as long as a shortage does. Raising the reuse distance from 3 to 4 on 90,000 cells took
5 s and left a fifth to a third of the demand unmet, where planning afresh took 0.4 s and met it all.

With `--retune`, the re-plan without it is tried first, so one that needs it takes up to about twice as
long. That try stops early if the pins and the air leave some cell too few channels. If it goes on,
and meets a shortage that retuning avoids, it takes as long as that shortage does.

## What's proved, and what's tested

The proofs are about the planning, and not about text. It's only tested that each line and option
reaches the planner as you wrote it, that an area means what this page says, and that the plan is
printed and saved as it was made. The proofs cover runs that finish, and not one that runs out of memory.

Proved, of the scenario:

- A demand is set in just the cells of its area, and replaces what they had.
- The map never has more than 2,000,000 cells. A demand is refused for its size just if the map would
  pass a limit, with each cell counted once. That this limit is no lower than 2,000,000 is only tested.
- A cell forbids just the channels of the bans that cover it, and is held just if a hold covers it.
  Bans and holds don't alter the demand, the pins or the other settings.
- If each line is valid by itself, the scenario goes on to planning unless a required line is missing,
  a ban names a channel that doesn't exist, a ban or a hold covers no cell of the map, or its lattice
  repeats closer than the reuse distance. Measuring how closely a lattice repeats is only tested.

Proved, of the plan for any scenario, whatever was on the air:

- Planning refuses a scenario just if its pins break a rule: one is off the map, doesn't exist, is
  forbidden or is too close to another, or a cell has more than its demand.
- Two cells closer than the reuse distance never share a channel, and the distance that's used is
  the length of the shortest walk from hexagon to hexagon.
- No cell has a channel that it forbids or that doesn't exist, or has one twice.
- Every pinned channel is in its cell.
- A cell's assigned and unmet channels add up to its demand, and unmet is never negative.
- No cell is left short while there's a channel that it could simply take.
- Patching never leaves a cell with fewer channels, never panics and always ends.
- The final plan has no dark cell that can take a channel.
- A dark cell that's served takes one channel: the one that the fewest held cells must give up from the
  air, then the fewest cells from the air, then the fewest in all, and the lowest among equals. Just
  those cells give it up. If it could just then be served with no cell losing an on-air channel, it is.
- Serving dark cells never leaves another cell dark, never panics and always ends. If none can take a
  channel, it leaves the plan as it was.
- The channels in use are listed once each, in order, with the right number of cells.
- A channel's closest reuse is two cells that have it, and no two are closer. Every channel that's
  reused has one.

Proved, of re-planning:

- An on-air channel that's gone from its cell has one of the seven reasons, and at most N are listed as
  `moved`. N doesn't limit the other six.
- When its turn comes in step 2, a channel is dropped just if one of the five reasons applies, and the
  first is recorded. A held cell drops one as `too close` only for a pin or another held cell. The rest
  of the order of the turns is only tested.
- No held cell ever has a channel listed as `moved`. It can still be retuned: it may drop channels in
  step 2 or give them up in step 5, even all that it had on the air.
- When a dark cell is served, it takes a held cell's on-air channel only if it can take no other just
  then. The dark cells that can do without one are served first. This doesn't mean that there was no
  other way: a larger `--retune` might have spared the held cell.
- A channel is `moved` only from a cell that has another free one, and it's `given up` only by a cell
  that's closer than the reuse distance to a dark one. That holds at the time, and not always in the
  final plan: a cell may move to a channel, and then lose that to a dark cell.
- The list of changes has each difference between the air and the final plan, once, and nothing else. A
  loss shows the last reason that was recorded for it.
- Without `--retune`, re-planning an unchanged scenario from its own plan changes nothing.

Proved, of the command:

- It changes no file except by saving, and doesn't save to the file that the scenario was named by, as
  the system identified them before planning. If it exits with 1 or 2, no save has succeeded.

Only tested:

- Saving a plan and reading it back, and printing the changes and the marks. test/check_output.py edits
  each of its scenarios, damages the saved plan, and checks the re-plan against the steps above, without
  holds and with them. That the file is replaced whole or left untouched is tested with simulated kills,
  power cuts and disk failures.
- That other spellings of the scenario's name, and hard and symbolic links to it, count as that file.
- That `hold` lines change nothing that's printed or saved without `--from`.
- That `--retune` changes nothing if the re-plan without it meets all demand and gives nothing up.
- That no move is left that would win a channel, among those that cost nothing or with an ample allowance.
  With a tight one, only a few examples are tested.
- That new cells continue the pattern, and enlarging an even map with enough channels leaves nothing unmet.
- The exit codes, including 102, and that a repeated option is refused.
- Reading each line and acting on it, and printing and drawing the plan. test/check_output.py draws
  240 scenarios with every kind of line, and checks the output against the rules, with none of the
  program's code. That includes the pattern, the marks and the unused channels. It also checks that
  shuffling the lines changes nothing, and that a line which breaks a rule is refused by its number.
- That no line is lost, however the lines end, and that the space between distant cells isn't drawn.
- That the pattern is laid and neighbors are moved, and so how good the plan is. With no pins or
  bans, a channel for each group and each unit of the highest demand meets all demand. No group is dealt
  none while another has two, one of which it could use. Channels with high numbers are dealt too.
- That serving dark cells leaves the lattice and the pattern as they were.
- Speed. test/check_speed.py checks that many bans, many pins, uneven demand or many dark cells cost
  little extra time, and times re-plans too. test/check_size.sh plans and re-plans a map of exactly
  2,000,000 cells, and has one more refused. Vast areas are tested too. That refusing one takes no more
  time or memory than reading the largest map was measured by hand.
- That the lattices keep the reuse distance, and that the first has the fewest groups possible. A
  mistake there could make a worse plan, but not one that breaks a rule above.
- That the steps other than patching and serving dark cells end, and don't panic.

Checked on every run, by a panic if it's false: the matching finds a channel for each group's turn,
and the drawing's labels are ASCII and fit their hexagons.
