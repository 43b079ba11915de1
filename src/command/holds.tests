// What a `hold` line does, and what it yields to.
import server/scenarios { run_command }
import ../main { expect_plan, expect_replan, refused, with_tool }

test "without --from, a hold changes nothing" with scenarios {
  input = "channels 4\nreuse 2\ndemand 1 at 0,0 to 1,1\nhold 0,0 radius 1000000000\n"
  stdout = """
    4 cells, 4 channels, reuse distance 2
    Demand 4 = 4 assigned + 0 unmet

    Pattern: repeats along 1,1 and -1,2 in 3 groups
    group of  cells  channels
    0,0           2  1
    0,1           1  2
    1,0           1  3

    Map (* pinned, + patched in)
    cell  demand  assigned  unmet  channels
    0,0        1         1      0  1
    0,1        1         1      0  2
    1,0        1         1      0  3
    1,1        1         1      0  1

    Closest reuse
    channel  cells  steps  between
          1      2      2  0,0 and 1,1
          2      1      -  not reused
          3      1      -  not reused
    Unused channels: 4

    Unmet demand: none

    """

  expect_plan(input, stdout)
}

test "a hold that's wrong is refused by its line number, with or without --from" with scenarios {
  off_map = "channels 4\nreuse 2\nhold 0,0\nhold 5,5 radius 1\ndemand 1 at 0,0 to 1,1\n"
  malformed = "channels 4\nreuse 2\ndemand 1 at 0,0 to 1,1\nhold 0,0\nhold 1 at 0,0\n"
  cell = "a cell such as 2,-1, with neither number beyond 1000000000"
  with_tool(() => {
    scenarios.write_file("air.txt", "0,0 1\n")
    for options in ["--list", "--list --from air.txt"] {
      expect run_command(options, input: off_map)
        == refused(1, "line 4: no cell there is on the map")
      expect run_command(options, input: malformed)
        == refused(1, "line 5: expected {cell}, but found '1'")
    }
  })
}

test "the help shows a hold line, and says what a hold yields to" with scenarios {
  with_tool(() => {
    expect run_command("--help").stdout.contains("hold 0,0 radius 2")
    expect run_command("--help").stdout.contains("A hold yields to a pin, and as a last resort")
  })
}

test "an ordinary cell drops a channel that's too close to a held one" with scenarios {
  air = "0,0 1\n0,1 1\n"
  input = """
    channels 2
    reuse 2
    demand 1 at 0,0 to 0,1
    hold 0,1
    """
  stdout = """
    2 cells, 2 channels, reuse distance 2
    Demand 2 = 2 assigned + 0 unmet

    Changes: 1 dropped, 1 added, in 1 cell
    cell  channel  change
    0,0         1  too close
    0,0         2  added

    Map (* pinned, + new)
    cell  demand  assigned  unmet  channels
    0,0        1         1      0  2+
    0,1        1         1      0  1

    Closest reuse
    channel  cells  steps  between
          1      1      -  not reused
          2      1      -  not reused

    Unmet demand: none

    """

  expect_replan("", air, input, stdout)
}

test "a held cell still drops what's forbidden or over its demand" with scenarios {
  air = "0,0 1 2\n0,1 3 4\n"
  input = """
    channels 4
    reuse 2
    demand 2 at 0,0
    demand 1 at 0,1
    forbid 1 at 0,0
    hold 0,0 to 0,1
    """
  stdout = """
    2 cells, 4 channels, reuse distance 2
    Demand 3 = 3 assigned + 0 unmet

    Changes: 2 dropped, 1 added, in 2 cells
    cell  channel  change
    0,0         1  forbidden
    0,0         4  added
    0,1         4  over demand

    Map (* pinned, + new)
    cell  demand  assigned  unmet  channels
    0,0        2         2      0  2 4+
    0,1        1         1      0  3

    Closest reuse
    channel  cells  steps  between
          2      1      -  not reused
          3      1      -  not reused
          4      1      -  not reused
    Unused channels: 1

    Unmet demand: none

    """

  expect_replan("", air, input, stdout)
}

test "held cells have their turns in the list's order, and not in that of their lines"
    with scenarios {
  air = "0,0 1\n0,1 1\n0,2 1\n"
  input = """
    channels 3
    reuse 2
    demand 1 at 0,0 to 0,2
    forbid 3 at 0,0
    forbid 2 at 0,2
    hold 0,2
    hold 0,1 to 9,9  # past the edge
    """
  stdout = """
    3 cells, 3 channels, reuse distance 2
    Demand 3 = 3 assigned + 0 unmet

    Changes: 2 dropped, 2 added, in 2 cells
    cell  channel  change
    0,0         1  too close
    0,0         2  added
    0,2         1  too close
    0,2         3  added

    Map (* pinned, + new)
    cell  demand  assigned  unmet  channels
    0,0        1         1      0  2+
    0,1        1         1      0  1
    0,2        1         1      0  3+

    Closest reuse
    channel  cells  steps  between
          1      1      -  not reused
          2      1      -  not reused
          3      1      -  not reused

    Unmet demand: none

    """

  expect_replan("", air, input, stdout)
}

test "a held cell isn't retuned, whatever --retune allows" with scenarios {
  air = "0,0 1\n0,1 2\n"
  input = """
    channels 3
    reuse 2
    demand 1 at 0,0
    demand 2 at 0,1
    forbid 3 at 0,1
    hold 0,0
    """
  stdout = """
    2 cells, 3 channels, reuse distance 2
    Demand 3 = 2 assigned + 1 unmet

    Changes: none

    Map (* pinned, + new)
    cell  demand  assigned  unmet  channels
    0,0        1         1      0  1
    0,1        2         1      1  2

    Closest reuse
    channel  cells  steps  between
          1      1      -  not reused
          2      1      -  not reused
    Unused channels: 3

    Unmet demand
    cell  demand  assigned  unmet  channels
    0,1        2         1      1  2

    """

  expect_replan("--retune 1000000000", air, input, stdout)
}

test "an ordinary neighbor moves aside where a held one doesn't" with scenarios {
  air = "0,0 1\n0,1 3\n0,2 2\n"
  input = """
    hold 0,0
    channels 4
    reuse 2
    demand 1 at 0,0 to 0,2
    demand 2 at 0,1
    forbid 4 at 0,1
    forbid 1 at 0,2
    """
  stdout = """
    3 cells, 4 channels, reuse distance 2
    Demand 4 = 4 assigned + 0 unmet

    Changes: 1 dropped, 2 added, in 2 cells
    cell  channel  change
    0,1         2  added
    0,2         2  moved
    0,2         4  added

    Map (* pinned, + new)
    cell  demand  assigned  unmet  channels
    0,0        1         1      0  1
    0,1        2         2      0  2+ 3
    0,2        1         1      0  4+

    Closest reuse
    channel  cells  steps  between
          1      1      -  not reused
          2      1      -  not reused
          3      1      -  not reused
          4      1      -  not reused

    Unmet demand: none

    """

  expect_replan("--retune 1", air, input, stdout)
}

test "a hold doesn't leave a neighbor dark, though a pin does" with scenarios {
  input = "channels 2\nreuse 2\ndemand 2 at 0,0\ndemand 1 at 0,1\nhold 0,0\n"
  with_tool(() => {
    scenarios.write_file("air.txt", "0,0 1 2\n")
    expect run_command("--from air.txt", input: input).stdout.lines()[3..7] == [
      "Changes: 1 dropped, 1 added, in 2 cells",
      "cell  channel  change",
      "0,0         1  given up",
      "0,1         1  added",
    ]
    expect run_command("--from air.txt", input: input + "pin 1 2 at 0,0").stdout.lines()[3]
      == "Changes: none"
  })
}

test "a held cell yields to a pin, and then to a dark cell" with scenarios {
  air = "0,1 1 2 3\n"
  input = """
    channels 3
    reuse 2
    demand 1 at 0,0 to 0,2
    demand 3 at 0,1
    pin 1 at 0,0
    forbid 1-2 at 0,2
    hold 0,1
    """
  stdout = """
    3 cells, 3 channels, reuse distance 2
    Demand 5 = 3 assigned + 2 unmet

    Changes: 2 dropped, 2 added, in 3 cells
    cell  channel  change
    0,0         1  added
    0,1         1  too close
    0,1         3  given up
    0,2         3  added

    Map (* pinned, + new)
    cell  demand  assigned  unmet  channels
    0,0        1         1      0  1*
    0,1        3         1      2  2
    0,2        1         1      0  3+

    Closest reuse
    channel  cells  steps  between
          1      1      -  not reused
          2      1      -  not reused
          3      1      -  not reused

    Unmet demand
    cell  demand  assigned  unmet  channels
    0,1        3         1      2  2

    """

  expect_replan("", air, input, stdout)
}
