# Reviews

## 2027-01-07, of a7c7784: no bug found

### What I tried
- About 68,000 small re-plans, crowded with bans and holds, through the checks of
  test/check_output.py. Two failed a check that asks more than the rules do (item 7 below).
- 1,500 enlarged maps. None dropped a channel or left demand unmet.
- 7,200 drawn scenarios of about 3,600 or 20,000 cells, from one row to a square, each planned afresh
  and re-planned after an edit. None panicked or timed out. 2,000,000 cells took 8 s, and 9 s to re-plan.
- Numbers and areas at their limits, malformed `hold` lines, a byte order mark, CR and CR LF, two
  plans in one file, and the program's output as its own input.
- `--from` and `--save` with links, a pipe, a folder and the same file for both, and a full or closed
  standard output.

### For the owner to decide
No rule in README.md or NOTES.md forbids these, but each could hurt a user. The worst is first. In the
examples, a `/` separates lines.

1. **A held cell can be retuned to suit a neighbor, and lose every channel that it had on the air.**
   This is NOTES.md's open question. With `channels 2 / reuse 2 / demand 2 at 0,0 / demand 1 at 0,1 /
   forbid 2 at 0,1 / hold 0,0` and the air `0,0 1`, the held cell gains 2, and so can spare 1, which is
   `given up`. It needs no `--retune`. The ticket, the help and README.md's table of lines all say that
   a held cell isn't retuned. Should a hold win, and leave the neighbor dark?
2. **A held cell can be retuned where moving an ordinary cell would do.** With `channels 3 / reuse 2 /
   demand 2 at 0,0 / demand 1 at 0,1 to 0,2 / forbid 3 at 0,1 / hold 0,0` and the air `0,0 1 3 / 0,2 2`,
   the held cell changes from 1 to 2, and the ordinary one is left alone. With `--retune 1`, 0,2 moves and
   the held cell is spared. Nothing tells the user so. Should such a move be made whatever N is?
3. **`--save` overwrites the scenario.** `hexplan coast.txt --save coast.txt` exits with 0, and the
   scenario is gone. Should saving over the scenario be refused?
4. **A plan on the air that was cut short is believed.** If a copy of `0,0 12` ends at `0,0 1`, then with
   `channels 12 / reuse 2 / demand 1 at 0,0` it prints `Changes: none`, and puts the cell on channel 1.
   Cells whose lines were lost are planned as new. Should a saved file mark its end?
5. **`--retune` is spent where it gains nothing.** With `channels 4 / reuse 2 / demand 2 at 0,0 to 0,1 /
   demand 1 at 0,2` and the air `0,0 1`, `--retune 1` moves 0,0 off channel 1. Without it, all demand is
   met too, and nothing is dropped. Should moves that cost nothing be tried first?
6. **A shortage with many channels is slow.** `channels 700 / reuse 30 / demand 2 at 1,1 to 160,160` takes
   30 s, against 0.1 s with 1,400 channels. With `channels 7500 / reuse 100` it takes 150 s. A re-plan of a
   chain of dark cells takes 17 s for 12,000 cells, and a chain of only 100 adds 12 s on a map of 500,000.
7. **A cell that's listed only as `moved` may end with fewer channels.** With `channels 4 / reuse 2 /
   demand 2 at 0,0 to 0,3 / forbid 2-4 at 0,0 / forbid 4 at 0,1 / forbid 1 2 4 at 0,2 / forbid 1-2 at 0,3`,
   the air `0,1 1 2 / 0,3 3 4` and `--retune 1`, 0,1 shows `1 moved` and nothing added, since a dark cell
   took the channel that it moved to. test/check_output.py assumes that no cell ends with fewer unless
   some `given up` is listed, which is false if the dark cell took only new channels.
8. **A new pin retunes a held neighbor.** With `channels 3 / reuse 2 / demand 1 at 0,0 to 0,1 /
   pin 1 at 0,1 / hold 0,0` and the air `0,0 1 / 0,1 2`, the held cell drops 1 as `too close`. Should that
   be refused, as two such pins are?
9. **A `hold` can't be of quite any size.** `hold 1,1 radius 1000000000` is refused for reaching beyond
   1,000,000,000, though the same radius at 0,0 is allowed. Only NOTES.md gives this limit.

The owner has already accepted that a re-plan doesn't warn when planning afresh would do better.

## 2027-01-07, of ff18e98: one bug found

### Bug: pins on many different channels turn seconds into minutes
A gateway on a large map keeps its 400 channels, by one `pin` line:

    printf 'channels 512\nreuse 3\ndemand 1 at 1,1 to 1000,1000\ndemand 400 at 5,5\n' > gateway.txt
    hexplan gateway.txt --list --save before.txt > /dev/null                    # 3.5 s
    echo "pin $(grep '^5,5 ' before.txt | cut -d' ' -f2-) at 5,5" >> gateway.txt
    hexplan gateway.txt --list --save after.txt > /dev/null                     # 144 s

- **The right answer** is a plan in a few seconds. The pins are in one cell of a million, and ask only for
  what it was given anyway. No demand is unmet and no cell is dark, so none of README.md's slow cases
  applies. With `--from before.txt`, the pinned scenario takes 3 s.
- **The program** took 144 s in a release build, 40 times as long, to save a file that's the same as
  before.txt. `pin 1 2 … 400` is as slow. With 200 pins and 256 channels it took 77 s, with 100 and 128 it
  took 39 s, and with 40 and 64 it took 18 s, each against under 4 s without the pins. A small map hides
  it: 400 pins on 10,000 cells take 0.3 s.
- **It needs no busy cell.** Plan `channels 1000 / reuse 20 / demand 3 at 1,1 to 1000,1000`, and copy the
  channels of the 91 cells in `100,100 radius 5` into `pin` lines, as the ticket's owner did by hand. The
  saved plan is the same, and takes 47 s in place of 5.5 s.

### What else I tried
- 10,000 drawn scenarios with no holds, of which about 8,300 were valid before and after an edit. Plans,
  re-plans and refusals were the same, byte for byte, as those of f75917a, from before holds. Shuffling
  all but the `demand` lines changed no re-plan.
- 30,000 small edits, re-planned with and without a hold on one cell. No hold made its cell lose more.
- About 480 kinds of scenario, timed at 5,000 and 40,000 cells, with given lattices, scattered bans and
  pins, holds and seven kinds of edit. None panicked. The slowest run took 36 s (see item 2 below).
- Odd file names, repeated options, `--save=FILE`, file modes, odd numbers and spaces, and the longest
  lattice vectors.

### For the owner to decide
These are as the rules say, or outside them. A `/` separates lines, as above.

1. **A re-plan retunes working cells for no gain, even with no `--retune`.** Save the plan of `channels 4 /
   reuse 2 / demand 1 at 0,0 radius 1`, add `demand 2 at 0,0 radius 1 / demand 1 at 0,1 / forbid 1 at 0,1`,
   and re-plan. -1,1 and 1,0 gain the unused channel 4, and then give up 2, all that they had on the air, to
   0,1. Giving 4 to 0,1 meets as much demand and retunes neither, which is what happens with
   `hold 0,0 radius 1`. The rule of "the lowest among equals" asks for this, though the aim was to "change
   only what must change". Should a dark cell prefer a channel that its neighbors have only just gained?
2. **A shortage can take longer than README.md says.** `channels 24 / reuse 4 / demand 2 at 1,1 to 500,500 /
   lattice 5,0 0,6` takes 91 s, against 0.7 s without the `lattice` line, which causes the shortage. That's
   120 times as long, where README.md says 5 to 20, or double that with dark cells. Is that acceptable for
   a lattice that has more groups than there are channels?
3. **A second `--from` silently replaces the first.** With `--from north.txt --from south.txt`, the north's
   cells are planned as new, and no channel that they lose is listed. Likewise, only the last `--save` is
   written. Should a repeated option be refused?
