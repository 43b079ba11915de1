# hexplan

hexplan assigns radio channels to the hexagonal cells of a satellite service. You tell it how many
channels each cell needs, and how far apart two cells must be to share one. It prints a map of the plan,
the closest reuse of each channel and any demand left unmet. When your needs change, it can re-plan from
the plan that's on the air, and list what has to change.

## Making a plan

Build the command, and give it a scenario in a file or on standard input:

    stet release -o out/hexplan
    out/hexplan examples/coast.txt

That file has this scenario:

```
# Two columns of cells along a coast, with a busy port.
channels 4
reuse 2

demand 1 at 0,0 to 1,2
demand 3 at 1,1
forbid 1 at 0,0
pin 2 at 0,2
```

The plan leaves the port at 1,1 one channel short:

```
6 cells, 4 channels, reuse distance 2
Demand 8 = 7 assigned + 1 unmet

Pattern: repeats along 1,1 and -1,2 in 3 groups
group of  cells  channels
0,0           2  3
0,1           2  1
1,0           2  2

Map (* pinned, + patched in, !N unmet)
  _____
 / 0,0 \
/   3   \_____
\       / 1,0 \
 \_____/   2   \
 / 0,1 \       /
/   1   \_____/
\       / 1,1 \
 \_____/  3 4+ \
 / 0,2 \   !1  /
/   2*  \_____/
\       / 1,2 \
 \_____/   1   \
       \       /
        \_____/

Closest reuse
channel  cells  steps  between
      1      2      2  0,1 and 1,2
      2      2      2  0,2 and 1,0
      3      2      2  0,0 and 1,1
      4      1      -  not reused

Unmet demand
cell  demand  assigned  unmet  channels
1,1        3         2      1  3 4+
```

For a large map, `--list` prints a table in place of the drawing, and `--width N` cuts the drawing into
strips of at most N characters (100 by default). An option that takes a value is refused if it's
given twice, even with the same value, but `--list` may be repeated.

The command exits with 0 if it printed a plan, even one that leaves demand unmet. It exits with 1 for a
mistake in the scenario or the plan on the air, 2 for a wrong option or a file that it can't read or
write, 3 if output was lost, and 102 if memory ran out. A closed pipe ends it quietly with 141.

## Writing a scenario

A cell is written `Q,R`. Adding 1 to Q leads to the lower right, and adding 1 to R leads down. An AREA
is one cell (`0,0`), all cells within some steps of one (`0,0 radius 4`), or all whose Q and R lie
between those of two corners (`0,0 to 5,2`). A `#` starts a comment. The first three kinds of line are
required.

| Line | Meaning |
|-|-|
| `channels 12` | The channels are 1 to 12. |
| `reuse 3` | Cells that share a channel are at least 3 steps apart. This is the *reuse distance*. |
| `demand 2 at AREA` | These cells are on the map, and need 2 channels each. A later line replaces an earlier demand. |
| `forbid 2 5-7 at AREA` | These cells can't use channels 2, 5, 6 or 7. This is a *ban*. |
| `pin 4 9 at 0,0` | This cell always has channels 4 and 9, which count toward its demand. |
| `hold AREA` | A re-plan spares these cells, as [Holds](#holds) explains. |
| `lattice 2,1 -1,3` | The pattern repeats along these vectors. Without this line, the command finds them. |

A line that breaks one of these rules is refused by its number:

- A `demand` can't bring the map above 2,000,000 cells. Each cell counts once, even if its demand is 0.
- A ban or a hold has to cover a cell of the map, though its area may reach far past the edge.
- A ban or a pin has to name channels that exist.
- A pin can't be off the map, forbidden, too close to another pin or more than its cell's demand.
- A lattice can't repeat closer than the reuse distance.

## Saving and re-planning

These commands save the example's plan, ban a channel that's in use, and plan again from the saved plan:

    cp examples/coast.txt out/coast.txt
    out/hexplan out/coast.txt --save out/air.txt
    echo 'forbid 1 at 1,2' >> out/coast.txt
    out/hexplan out/coast.txt --from out/air.txt --save out/air.txt

A re-plan prints its changes in place of the pattern, and a `+` on its map marks an unpinned channel
that's new to its cell. Here the ban left 1,2 with no channel, so the port gave one up:

```
Changes: 2 dropped, 1 added, in 2 cells
cell  channel  change
1,1         3  given up
1,2         1  forbidden
1,2         3  added
```

`--save` writes a line such as `1,1 3 4` for each cell that has channels, before the plan is printed.
It refuses to overwrite the scenario's file, but it doesn't check standard input, so
`hexplan --save coast.txt < coast.txt` does destroy the scenario. Nothing marks the end of a saved plan,
so `--from` believes one that was cut short.

`--retune N` lets a re-plan move up to N on-air channels to make room for others. This *allowance* is 0 by
default, and at most 1,000,000,000. If the re-plan without it meets all demand and lists nothing as
`given up`, every N gives just that plan. Otherwise the allowance may be spent even where it gains nothing.

## How it plans

1. The pins go in first.
2. A re-plan keeps the on-air channels, cell by cell in `--list` order, lowest first. It drops one for
   the first of these reasons that applies: `off the map`, `no such channel`, `forbidden`, `too close`
   (to a cell that has it by then) or `over demand` (the cell is full by then).
3. A lattice sorts the cells into groups that repeat. Each group is dealt enough channels for the median
   demand, as far as they go, chosen to suit the pins and bans. In a re-plan a group starts with the
   channels that it has on the air, so new cells continue the pattern.
4. Cells that are still short are patched: they take free channels, one each in turn. When none is free,
   neighbors move to other channels if that makes room. An on-air channel that leaves its cell this way
   is listed as `moved`, and counts toward the allowance. Other moves cost nothing.
5. If demand is left unmet, up to two more lattices are tried, and the best plan is kept. That may not
   be the best possible.
6. A *dark* cell, which needs a channel and has none, takes one from the cells that are too close to share
   it. They must all have it unpinned, and have another too. It chooses the one that the fewest cells
   must give up from the air, then the fewest in all, and the lowest among equals. That happens whatever
   the allowance, even if more demand is then unmet, and an on-air channel is listed as `given up`. What
   this frees is patched in as in step 4, and this goes on until no dark cell can take a channel.

## Holds

A hold protects the on-air channels of cells such as a hospital's or a gateway's. It changes three steps
of a re-plan, and changes nothing without `--from`.

- In step 2, held cells have their turns before the others.
- In step 4, their on-air channels are never moved, whatever the allowance.
- In step 6, they give up an on-air channel only to a dark cell that can take no other. Before any other
  preference, a dark cell chooses the channel that the fewest held cells must give up from the air.

So a held cell can still lose every channel that it had on the air: for the reasons of step 2, such as a
pin that's too close, or to a dark cell, even where a larger allowance would have spared it. Pin a channel
that must never change.

## Speed

These rough times are for `--list`, on a machine whose speed varied twofold. A `/` separates lines.

| Scenario | Time |
|-|-|
| `channels 24 / reuse 3 / demand 2 at 1,1 to 100,100` | It takes under 0.1 s. |
| `channels 12 / reuse 3 / demand 1 at 1,1 to 2000,1000` | This largest map takes 6 s and 1.4 GB, to plan or to re-plan. |
| `channels 24 / reuse 4 / demand 2 at 1,1 to 500,500` | It takes 0.6 s, but 80 s with `lattice 5,0 0,6`, which causes a shortage. |
| `channels 1400 / reuse 30 / demand 2 at 1,1 to 160,160` | It takes 0.1 s, but 30 s with a shortage, at 700 channels. |
| `channels 24 / reuse 4 / demand 2 at 1,1 to 300,300` | It takes 0.3 s. Re-planning from its plan for `reuse 3` takes 3 s, since what's kept causes a shortage. |
| `channels 1000 / reuse 20 / demand 3 at 1,1 to 400,400` | It takes 0.5 s, but 2 s with a scattered tenth of its cells pinned, and 3 s with half. |

- A shortage all over the map is the main cost, and serving dark cells all over it can double that. If
  each dark cell can only be served after another, the time grows with that chain's length times the
  map's size.
- Pinning cells to what they were given takes at most about twice as long, unless a great many are
  scattered among unpinned ones at a long reuse distance, as in the last row.
- A re-plan that needs `--retune` usually takes up to twice as long, since the plan without it is tried
  first. That try stops early if the pins and the air leave some cell too few channels. If it goes on,
  and meets a shortage that retuning avoids, it takes as long as the shortage does.

## What's proved, and what's only tested

The proofs are about the planning, and not about text. They cover every scenario and whatever was on the
air, in runs that finish and don't run out of memory. These things are proved:

- **The scenario.** Each demand, ban and hold applies to just the cells of its area. A demand is
  refused for its size just if the map would pass a limit, which is at most 2,000,000 cells. Once its lines
  are read, a scenario is refused just if a required one is missing, or a ban, hold, pin or lattice breaks
  a rule above.
- **The plan.** Two cells closer than the reuse distance never share a channel, measured by the shortest
  walk from hexagon to hexagon. Every pin is kept. No cell has a channel that it forbids or that doesn't
  exist, or has one twice. Assigned and unmet channels add up to each cell's demand, and no cell is left
  short while it could simply take a channel.
- **Patching and dark cells.** Patching never leaves a cell with fewer channels. Each dark cell chooses as
  step 6 and Holds say, and just the cells that are too close give that channel up. No other cell goes
  dark, and none that's left dark can take a channel. Both steps always end, and never panic.
- **The closest reuse.** Each channel in use is listed once, with the right number of cells. If it's
  reused, the pair that's named has it, and no two cells that have it are closer.
- **Re-planning.** The changes are exactly the differences between the air and the plan, and each loss has
  the last reason that was recorded for it. At its turn in step 2, a channel is dropped just as that step
  says. One is `moved` only from a cell that has another free just then, and `given up` only close to a
  cell that's dark just then. At most N are `moved`. Without `--retune`, re-planning an unchanged scenario
  from its own plan changes nothing.
- **Holds.** A held cell never has a channel `moved`, and drops one as `too close` only for a pin or another
  held cell. It gives up an on-air channel only to a dark cell that can take no other just then, and the
  dark cells that can do without one are served first.
- **Files.** The command changes no file except by saving, and doesn't save to the file that the scenario
  was named by, as the system identified them before planning. If it exits with 1 or 2, nothing was saved.

These things are only tested:

- **Text.** Each line, area and option means what this page says, a map of exactly 2,000,000 cells is
  allowed, the plan is printed and saved as it was made, and the exit codes are right.
  test/check_output.py checks plans and re-plans of 240 drawn scenarios, with none of the program's code.
- **Lattices.** How closely one repeats is measured correctly, those that are found keep the reuse
  distance, and the first has the fewest groups possible.
- **How good the plan is.** The pattern is laid and continued as step 3 says, and serving dark cells
  changes neither it nor the lattice. A short cell wins the channel that NOTES.md says. No move is left that
  would win a channel, though only maps of a few cells try that with a tight allowance.
- **The rest of re-planning.** The other turns of step 2 come in order, an allowance that isn't needed
  changes nothing, and neither does a hold without `--from`.
- **Saving.** The file is replaced whole or left untouched, through simulated kills, power cuts and disk
  failures. Links to the scenario, and other spellings of its name, count as that file.
- **Finishing.** The other steps end and don't panic, and test/check_speed.py and test/check_size.sh try
  slow cases and the largest map. The cost of refusing a vast area was only measured by hand.

Two things are checked on every run, by a panic if they're false: each group's turn is matched with a
channel, and the drawing's labels are ASCII and fit their hexagons.

NOTES.md has the rules that must always hold, and the finer points that this page leaves out.
