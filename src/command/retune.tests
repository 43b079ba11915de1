// Moving on-air channels within the allowance of --retune. holds.tests has it with held cells.
import server/scenarios { run_command }
import ../main { expect_replan, refused, with_tool }

test "--retune needs --from, and a number from 0 to 1,000,000,000" with scenarios {
  with_tool(() => {
    scenarios.write_file("air.txt", "")
    expect run_command("strip --retune 0") == refused(2, "--retune needs --from (see --help)")
    for (number, exit_code) in [("0", 0), ("1000000000", 0), ("1000000001", 2), ("-1", 2)] {
      expect run_command("strip --from air.txt --retune={number}").exit_code == exit_code
    }
  })
}

test "nobody moves if the allowance covers only some of the moves" with scenarios {
  air = "0,0 1\n1,0 3\n2,0 1\n"
  input = """
    channels 3
    reuse 2
    demand 1 at 0,0 to 2,0
    demand 2 at 1,0
    forbid 2 at 1,0
    """
  stdout = """
    3 cells, 3 channels, reuse distance 2
    Demand 4 = 3 assigned + 1 unmet

    Changes: none

    Map (* pinned, + new)
    cell  demand  assigned  unmet  channels
    0,0        1         1      0  1
    1,0        2         1      1  3
    2,0        1         1      0  1

    Closest reuse
    channel  cells  steps  between
          1      2      2  0,0 and 2,0
          3      1      -  not reused
    Unused channels: 2

    Unmet demand
    cell  demand  assigned  unmet  channels
    1,0        2         1      1  3

    """

  expect_replan("--retune 1", air, input, stdout)
}

test "neighbors are retuned if the allowance covers them all" with scenarios {
  air = "0,0 1\n1,0 3\n2,0 1\n"
  input = """
    channels 3
    reuse 2
    demand 1 at 0,0 to 2,0
    demand 2 at 1,0
    forbid 2 at 1,0
    """
  stdout = """
    3 cells, 3 channels, reuse distance 2
    Demand 4 = 4 assigned + 0 unmet

    Changes: 2 dropped, 3 added, in 3 cells
    cell  channel  change
    0,0         1  moved
    0,0         2  added
    1,0         1  added
    2,0         1  moved
    2,0         2  added

    Map (* pinned, + new)
    cell  demand  assigned  unmet  channels
    0,0        1         1      0  2+
    1,0        2         2      0  1+ 3
    2,0        1         1      0  2+

    Closest reuse
    channel  cells  steps  between
          1      1      -  not reused
          2      2      2  0,0 and 2,0
          3      1      -  not reused

    Unmet demand: none

    """

  expect_replan("--retune 2", air, input, stdout)
}

test "--retune moves nothing if all demand is met without it" with scenarios {
  air = "0,0 1\n"
  input = """
    channels 3
    reuse 2
    demand 1 at 0,0 to 0,2
    demand 2 at 0,1
    """
  stdout = """
    3 cells, 3 channels, reuse distance 2
    Demand 4 = 4 assigned + 0 unmet

    Changes: 0 dropped, 3 added, in 2 cells
    cell  channel  change
    0,1         2  added
    0,1         3  added
    0,2         1  added

    Map (* pinned, + new)
    cell  demand  assigned  unmet  channels
    0,0        1         1      0  1
    0,1        2         2      0  2+ 3+
    0,2        1         1      0  1+

    Closest reuse
    channel  cells  steps  between
          1      2      2  0,0 and 0,2
          2      1      -  not reused
          3      1      -  not reused

    Unmet demand: none

    """

  expect_replan("--retune {each(0, 1, 1_000_000_000)}", air, input, stdout)
}

test "a cell that moves may then lose its new channel to a dark cell" with scenarios {
  air = "0,1 1 2\n0,3 3 4\n"
  input = """
    channels 4
    reuse 2
    demand 2 at 0,0 to 0,3
    forbid 2-4 at 0,0
    forbid 4 at 0,1
    forbid 1 2 4 at 0,2
    forbid 1-2 at 0,3
    """
  stdout = """
    4 cells, 4 channels, reuse distance 2
    Demand 8 = 4 assigned + 4 unmet

    Changes: 2 dropped, 2 added, in 4 cells
    cell  channel  change
    0,0         1  added
    0,1         1  moved
    0,2         3  added
    0,3         3  given up

    Map (* pinned, + new)
    cell  demand  assigned  unmet  channels
    0,0        2         1      1  1+
    0,1        2         1      1  2
    0,2        2         1      1  3+
    0,3        2         1      1  4

    Closest reuse
    channel  cells  steps  between
          1      1      -  not reused
          2      1      -  not reused
          3      1      -  not reused
          4      1      -  not reused

    Unmet demand
    cell  demand  assigned  unmet  channels
    0,0        2         1      1  1+
    0,1        2         1      1  2
    0,2        2         1      1  3+
    0,3        2         1      1  4

    """

  expect_replan("--retune 1", air, input, stdout)
}

// With this air, 0,0 is short. Two neighbors could move off channel 1, or one off channel 2.
const two_ways_air = "-1,0 2\n0,1 1\n1,-1 1\n"
const two_ways = """
  channels 3
  reuse 2
  demand 1 at -1,0 to 0,0
  demand 1 at 0,1
  demand 1 at 1,-1
  forbid 3 at 0,0
  forbid 1 at -1,0
  forbid 2 at 0,1
  forbid 2 at 1,-1

  """

test "a short cell wins the next channel if the lowest one's moves don't fit" with scenarios {
  stdout = """
    4 cells, 3 channels, reuse distance 2
    Demand 4 = 4 assigned + 0 unmet

    Changes: 1 dropped, 2 added, in 2 cells
    cell  channel  change
    -1,0        2  moved
    -1,0        3  added
    0,0         2  added

    Map (* pinned, + new)
    cell  demand  assigned  unmet  channels
    -1,0       1         1      0  3+
    0,0        1         1      0  2+
    0,1        1         1      0  1
    1,-1       1         1      0  1

    Closest reuse
    channel  cells  steps  between
          1      2      2  0,1 and 1,-1
          2      1      -  not reused
          3      1      -  not reused

    Unmet demand: none

    """

  expect_replan("--retune 1", two_ways_air, two_ways, stdout)
}

test "a short cell wins the lowest channel that fits, though a higher costs less" with scenarios {
  stdout = """
    4 cells, 3 channels, reuse distance 2
    Demand 4 = 4 assigned + 0 unmet

    Changes: 2 dropped, 3 added, in 3 cells
    cell  channel  change
    0,0         1  added
    0,1         1  moved
    0,1         3  added
    1,-1        1  moved
    1,-1        3  added

    Map (* pinned, + new)
    cell  demand  assigned  unmet  channels
    -1,0       1         1      0  2
    0,0        1         1      0  1+
    0,1        1         1      0  3+
    1,-1       1         1      0  3+

    Closest reuse
    channel  cells  steps  between
          1      1      -  not reused
          2      1      -  not reused
          3      2      2  0,1 and 1,-1

    Unmet demand: none

    """

  expect_replan("--retune 2", two_ways_air, two_ways, stdout)
}

test "a cell stays short if no channel's moves fit" with scenarios {
  stdout = """
    4 cells, 3 channels, reuse distance 2
    Demand 4 = 3 assigned + 1 unmet

    Changes: none

    Map (* pinned, + new)
    cell  demand  assigned  unmet  channels
    -1,0       1         1      0  2
    0,0        1         0      1  -
    0,1        1         1      0  1
    1,-1       1         1      0  1

    Closest reuse
    channel  cells  steps  between
          1      2      2  0,1 and 1,-1
          2      1      -  not reused
    Unused channels: 3

    Unmet demand
    cell  demand  assigned  unmet  channels
    0,0        1         0      1  -

    """

  expect_replan("--retune 0", two_ways_air, two_ways, stdout)
}

test "a cell stays short if the only move that fits is a held cell's" with scenarios {
  stdout = """
    4 cells, 3 channels, reuse distance 2
    Demand 4 = 3 assigned + 1 unmet

    Changes: none

    Map (* pinned, + new)
    cell  demand  assigned  unmet  channels
    -1,0       1         1      0  2
    0,0        1         0      1  -
    0,1        1         1      0  1
    1,-1       1         1      0  1

    Closest reuse
    channel  cells  steps  between
          1      2      2  0,1 and 1,-1
          2      1      -  not reused
    Unused channels: 3

    Unmet demand
    cell  demand  assigned  unmet  channels
    0,0        1         0      1  -

    """

  expect_replan("--retune 1", two_ways_air, two_ways + "hold -1,0\n", stdout)
}

test "the lowest channel isn't won if all demand is met without --retune" with scenarios {
  stdout = """
    4 cells, 3 channels, reuse distance 2
    Demand 4 = 4 assigned + 0 unmet

    Changes: 0 dropped, 2 added, in 2 cells
    cell  channel  change
    -1,0        3  added
    0,0         2  added

    Map (* pinned, + new)
    cell  demand  assigned  unmet  channels
    -1,0       1         1      0  3+
    0,0        1         1      0  2+
    0,1        1         1      0  1
    1,-1       1         1      0  1

    Closest reuse
    channel  cells  steps  between
          1      2      2  0,1 and 1,-1
          2      1      -  not reused
          3      1      -  not reused

    Unmet demand: none

    """

  expect_replan("--retune 2", "0,1 1\n1,-1 1\n", two_ways, stdout)
}
