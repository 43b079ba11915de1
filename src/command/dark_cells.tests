// Serving the cells that have no channel, in a plan that's made afresh and then in a re-plan.
import server/scenarios
import ../main { expect_plan, expect_replan }

test "all three cells in a row are served, though more is then unmet" with scenarios {
  input = """
    channels 4
    reuse 2
    demand 2 at 0,0 to 2,0
    forbid 2-3 at 0,0 to 2,0
    """
  stdout = """
    3 cells, 4 channels, reuse distance 2
    Demand 6 = 3 assigned + 3 unmet

    Pattern: repeats along 1,1 and -1,2 in 3 groups
    group of  cells  channels
    0,0           1  1
    1,0           1  -
    2,0           1  4

    Map (* pinned, + patched in)
    cell  demand  assigned  unmet  channels
    0,0        2         1      1  4+
    1,0        2         1      1  1+
    2,0        2         1      1  4

    Closest reuse
    channel  cells  steps  between
          1      1      -  not reused
          4      2      2  0,0 and 2,0
    Unused channels: 2-3

    Unmet demand
    cell  demand  assigned  unmet  channels
    0,0        2         1      1  4+
    1,0        2         1      1  1+
    2,0        2         1      1  4

    """

  expect_plan(input, stdout)
}

test "a cell that forbids every channel stays dark, while others are served" with scenarios {
  input = """
    channels 4
    reuse 2
    demand 2 at 0,0 to 2,1
    forbid 2-4 at 0,0
    forbid 1-2 at 2,0
    forbid 1-4 at 0,1
    pin 2 at 2,1
    """
  stdout = """
    6 cells, 4 channels, reuse distance 2
    Demand 12 = 7 assigned + 5 unmet

    Pattern: repeats along 2,0 and 0,2 in 4 groups
    group of  cells  channels
    0,0           2  1
    0,1           2  2
    1,0           1  3
    1,1           1  4

    Map (* pinned, + patched in)
    cell  demand  assigned  unmet  channels
    0,0        2         1      1  1
    0,1        2         0      2  -
    1,0        2         2      0  2+ 3
    1,1        2         1      1  1+
    2,0        2         1      1  4+
    2,1        2         2      0  2* 3+

    Closest reuse
    channel  cells  steps  between
          1      2      2  0,0 and 1,1
          2      2      2  1,0 and 2,1
          3      2      2  1,0 and 2,1
          4      1      -  not reused

    Unmet demand
    cell  demand  assigned  unmet  channels
    0,0        2         1      1  1
    0,1        2         0      2  -
    1,1        2         1      1  1+
    2,0        2         1      1  4+

    """

  expect_plan(input, stdout)
}

test "a dark cell takes a channel that isn't pinned" with scenarios {
  input = """
    channels 3
    reuse 2
    demand 3 at 0,0 to 3,0
    forbid 1 at 1,0
    forbid 3 at 3,0
    pin 2 at 2,0
    """
  stdout = """
    4 cells, 3 channels, reuse distance 2
    Demand 12 = 5 assigned + 7 unmet

    Pattern: repeats along 2,0 and 0,2 in 4 groups
    group of  cells  channels
    0,0           2  2 3
    1,0           2  1

    Map (* pinned, + patched in)
    cell  demand  assigned  unmet  channels
    0,0        3         2      1  1+ 2
    1,0        3         1      2  3+
    2,0        3         1      2  2*
    3,0        3         1      2  1

    Closest reuse
    channel  cells  steps  between
          1      2      3  0,0 and 3,0
          2      2      2  0,0 and 2,0
          3      1      -  not reused

    Unmet demand
    cell  demand  assigned  unmet  channels
    0,0        3         2      1  1+ 2
    1,0        3         1      2  3+
    2,0        3         1      2  2*
    3,0        3         1      2  1

    """

  expect_plan(input, stdout)
}

test "a cell that gave up a channel gets another" with scenarios {
  input = """
    channels 6
    reuse 2
    demand 3 at 0,0 to 3,0
    forbid 3-6 at 2,0 to 3,0
    forbid 1-4 at 0,0
    """
  stdout = """
    4 cells, 6 channels, reuse distance 2
    Demand 12 = 7 assigned + 5 unmet

    Pattern: repeats along 2,0 and 0,2 in 4 groups
    group of  cells  channels
    0,0           2  5 6
    1,0           2  1 2 3

    Map (* pinned, + patched in)
    cell  demand  assigned  unmet  channels
    0,0        3         2      1  5 6
    1,0        3         3      0  2 3 4+
    2,0        3         1      2  1+
    3,0        3         1      2  2

    Closest reuse
    channel  cells  steps  between
          1      1      -  not reused
          2      2      2  1,0 and 3,0
          3      1      -  not reused
          4      1      -  not reused
          5      1      -  not reused
          6      1      -  not reused

    Unmet demand
    cell  demand  assigned  unmet  channels
    0,0        3         2      1  5 6
    2,0        3         1      2  1+
    3,0        3         1      2  2

    """

  expect_plan(input, stdout)
}

test "a cell stays dark if its neighbors have nothing to spare" with scenarios {
  input = """
    channels 2
    reuse 2
    demand 2 at 0,0 to 1,0
    demand 2 at 0,1
    """
  stdout = """
    3 cells, 2 channels, reuse distance 2
    Demand 6 = 2 assigned + 4 unmet

    Pattern: repeats along 1,1 and -1,2 in 3 groups
    group of  cells  channels
    0,0           1  1
    0,1           1  2
    1,0           1  -

    Map (* pinned, + patched in)
    cell  demand  assigned  unmet  channels
    0,0        2         1      1  1
    0,1        2         1      1  2
    1,0        2         0      2  -

    Closest reuse
    channel  cells  steps  between
          1      1      -  not reused
          2      1      -  not reused

    Unmet demand
    cell  demand  assigned  unmet  channels
    0,0        2         1      1  1
    0,1        2         1      1  2
    1,0        2         0      2  -

    """

  expect_plan(input, stdout)
}

test "a dark cell is served, though nothing may be retuned" with scenarios {
  air = "0,0 1 3\n2,0 1 3\n"
  input = """
    channels 3
    reuse 2
    demand 2 at 0,0 to 2,0
    demand 1 at 1,0
    forbid 2-3 at 1,0
    forbid 2 at 2,0
    """
  stdout = """
    3 cells, 3 channels, reuse distance 2
    Demand 5 = 4 assigned + 1 unmet

    Changes: 2 dropped, 2 added, in 3 cells
    cell  channel  change
    0,0         1  given up
    0,0         2  added
    1,0         1  added
    2,0         1  given up

    Map (* pinned, + new)
    cell  demand  assigned  unmet  channels
    0,0        2         2      0  2+ 3
    1,0        1         1      0  1+
    2,0        2         1      1  3

    Closest reuse
    channel  cells  steps  between
          1      1      -  not reused
          2      1      -  not reused
          3      2      2  0,0 and 2,0

    Unmet demand
    cell  demand  assigned  unmet  channels
    2,0        2         1      1  3

    """

  expect_replan("", air, input, stdout)
}

test "a dark cell takes the channel that the fewest cells have on the air" with scenarios {
  air = "0,0 1\n0,2 1 2\n"
  input = """
    channels 2
    reuse 2
    demand 2 at 0,0 to 0,2
    demand 1 at 0,1
    """
  stdout = """
    3 cells, 2 channels, reuse distance 2
    Demand 5 = 3 assigned + 2 unmet

    Changes: 1 dropped, 1 added, in 2 cells
    cell  channel  change
    0,1         2  added
    0,2         2  given up

    Map (* pinned, + new)
    cell  demand  assigned  unmet  channels
    0,0        2         1      1  1
    0,1        1         1      0  2+
    0,2        2         1      1  1

    Closest reuse
    channel  cells  steps  between
          1      2      2  0,0 and 0,2
          2      1      -  not reused

    Unmet demand
    cell  demand  assigned  unmet  channels
    0,0        2         1      1  1
    0,2        2         1      1  1

    """

  expect_replan("", air, input, stdout)
}

test "a dark cell takes from more cells, if fewer have that channel on the air" with scenarios {
  air = "-1,1 1\n0,-1 3\n1,0 1 2\n"
  input = """
    channels 3
    reuse 2
    demand 1 at 0,0
    demand 2 at 1,0
    demand 2 at -1,1
    demand 2 at 0,-1
    forbid 3 at -1,0 to 1,1
    forbid 1 at 0,-1
    """
  stdout = """
    4 cells, 3 channels, reuse distance 2
    Demand 7 = 4 assigned + 3 unmet

    Changes: 1 dropped, 1 added, in 2 cells
    cell  channel  change
    0,0         2  added
    1,0         2  given up

    Map (* pinned, + new)
    cell  demand  assigned  unmet  channels
    -1,1       2         1      1  1
    0,-1       2         1      1  3
    0,0        1         1      0  2+
    1,0        2         1      1  1

    Closest reuse
    channel  cells  steps  between
          1      2      2  -1,1 and 1,0
          2      1      -  not reused
          3      1      -  not reused

    Unmet demand
    cell  demand  assigned  unmet  channels
    -1,1       2         1      1  1
    0,-1       2         1      1  3
    1,0        2         1      1  1

    """

  expect_replan("", air, input, stdout)
}

test "if as few have each channel on the air, a dark cell takes the one that fewest have"
    with scenarios {
  air = "0,0 1 2\n0,2 3\n"
  input = """
    channels 3
    reuse 2
    demand 2 at 0,0 to 0,2
    demand 1 at 0,1
    forbid 3 at 0,1
    forbid 2 at 0,2
    """
  stdout = """
    3 cells, 3 channels, reuse distance 2
    Demand 5 = 5 assigned + 0 unmet

    Changes: 1 dropped, 3 added, in 3 cells
    cell  channel  change
    0,0         2  given up
    0,0         3  added
    0,1         2  added
    0,2         1  added

    Map (* pinned, + new)
    cell  demand  assigned  unmet  channels
    0,0        2         2      0  1 3+
    0,1        1         1      0  2+
    0,2        2         2      0  1+ 3

    Closest reuse
    channel  cells  steps  between
          1      2      2  0,0 and 0,2
          2      1      -  not reused
          3      2      2  0,0 and 0,2

    Unmet demand: none

    """

  expect_replan("", air, input, stdout)
}
