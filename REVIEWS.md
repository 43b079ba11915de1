# Reviews

## 2027-01-07, of a7c7784: no bug found

### What I tried
- About 68,000 small re-plans, crowded with bans and holds, through the checks of
  test/check_output.py. Two failed a check that asks more than the rules do (item 7 below).
- 1,500 enlarged maps. None dropped a channel or left demand unmet.
- 7,200 drawn scenarios of about 3,600 or 20,000 cells, from one row to a square, each planned afresh
  and re-planned after an edit. None panicked or timed out. 2,000,000 cells took 8 s, and 9 s to re-plan.
- Numbers and areas at their limits, malformed `hold` lines, a byte order mark, CR and CR LF, two
  plans in one file, and the program's output as its own input.
- `--from` and `--save` with links, a pipe, a folder and the same file for both, and a full or closed
  standard output.

### For the owner to decide
No rule in README.md or NOTES.md forbids these, but each could hurt a user. The worst is first. In the
examples, a `/` separates lines.

1. **A held cell can be retuned to suit a neighbor, and lose every channel that it had on the air.**
   This is NOTES.md's open question. With `channels 2 / reuse 2 / demand 2 at 0,0 / demand 1 at 0,1 /
   forbid 2 at 0,1 / hold 0,0` and the air `0,0 1`, the held cell gains 2, and so can spare 1, which is
   `given up`. It needs no `--retune`. The ticket, the help and README.md's table of lines all say that
   a held cell isn't retuned. Should a hold win, and leave the neighbor dark?
2. **A held cell can be retuned where moving an ordinary cell would do.** With `channels 3 / reuse 2 /
   demand 2 at 0,0 / demand 1 at 0,1 to 0,2 / forbid 3 at 0,1 / hold 0,0` and the air `0,0 1 3 / 0,2 2`,
   the held cell changes from 1 to 2, and the ordinary one is left alone. With `--retune 1`, 0,2 moves and
   the held cell is spared. Nothing tells the user so. Should such a move be made whatever N is?
3. **`--save` overwrites the scenario.** `hexplan coast.txt --save coast.txt` exits with 0, and the
   scenario is gone. Should saving over the scenario be refused?
4. **A plan on the air that was cut short is believed.** If a copy of `0,0 12` ends at `0,0 1`, then with
   `channels 12 / reuse 2 / demand 1 at 0,0` it prints `Changes: none`, and puts the cell on channel 1.
   Cells whose lines were lost are planned as new. Should a saved file mark its end?
5. **`--retune` is spent where it gains nothing.** With `channels 4 / reuse 2 / demand 2 at 0,0 to 0,1 /
   demand 1 at 0,2` and the air `0,0 1`, `--retune 1` moves 0,0 off channel 1. Without it, all demand is
   met too, and nothing is dropped. Should moves that cost nothing be tried first?
6. **A shortage with many channels is slow.** `channels 700 / reuse 30 / demand 2 at 1,1 to 160,160` takes
   30 s, against 0.1 s with 1,400 channels. With `channels 7500 / reuse 100` it takes 150 s. A re-plan of a
   chain of dark cells takes 17 s for 12,000 cells, and a chain of only 100 adds 12 s on a map of 500,000.
7. **A cell that's listed only as `moved` may end with fewer channels.** With `channels 4 / reuse 2 /
   demand 2 at 0,0 to 0,3 / forbid 2-4 at 0,0 / forbid 4 at 0,1 / forbid 1 2 4 at 0,2 / forbid 1-2 at 0,3`,
   the air `0,1 1 2 / 0,3 3 4` and `--retune 1`, 0,1 shows `1 moved` and nothing added, since a dark cell
   took the channel that it moved to. test/check_output.py assumes that no cell ends with fewer unless
   some `given up` is listed, which is false if the dark cell took only new channels.
8. **A new pin retunes a held neighbor.** With `channels 3 / reuse 2 / demand 1 at 0,0 to 0,1 /
   pin 1 at 0,1 / hold 0,0` and the air `0,0 1 / 0,1 2`, the held cell drops 1 as `too close`. Should that
   be refused, as two such pins are?
9. **A `hold` can't be of quite any size.** `hold 1,1 radius 1000000000` is refused for reaching beyond
   1,000,000,000, though the same radius at 0,0 is allowed. Only NOTES.md gives this limit.

The owner has already accepted that a re-plan doesn't warn when planning afresh would do better.
