// Re-planning with --from: what's kept, what's dropped, and how the changes are listed.
import server/scenarios { CommandResult, run_command }
import ../main { expect_replan, refused, with_tool }

test "a saved plan is changed where a ban calls for it, and then stays as it is" with scenarios {
  before = "channels 4\nreuse 2\ndemand 1 at 0,0 to 1,1\n"
  after = before + "forbid 3 at 1,0\n"
  afresh = """
    4 cells, 4 channels, reuse distance 2
    Demand 4 = 4 assigned + 0 unmet

    Pattern: repeats along 1,1 and -1,2 in 3 groups
    group of  cells  channels
    0,0           2  1
    0,1           1  2
    1,0           1  3

    Map (* pinned, + patched in)
    cell  demand  assigned  unmet  channels
    0,0        1         1      0  1
    0,1        1         1      0  2
    1,0        1         1      0  3
    1,1        1         1      0  1

    Closest reuse
    channel  cells  steps  between
          1      2      2  0,0 and 1,1
          2      1      -  not reused
          3      1      -  not reused
    Unused channels: 4

    Unmet demand: none

    """

  changed = """
    4 cells, 4 channels, reuse distance 2
    Demand 4 = 4 assigned + 0 unmet

    Changes: 1 dropped, 1 added, in 1 cell
    cell  channel  change
    1,0         3  forbidden
    1,0         4  added

    Map (* pinned, + new)
    cell  demand  assigned  unmet  channels
    0,0        1         1      0  1
    0,1        1         1      0  2
    1,0        1         1      0  4+
    1,1        1         1      0  1

    Closest reuse
    channel  cells  steps  between
          1      2      2  0,0 and 1,1
          2      1      -  not reused
          4      1      -  not reused
    Unused channels: 3

    Unmet demand: none

    """

  unchanged = """
    4 cells, 4 channels, reuse distance 2
    Demand 4 = 4 assigned + 0 unmet

    Changes: none

    Map (* pinned, + new)
    cell  demand  assigned  unmet  channels
    0,0        1         1      0  1
    0,1        1         1      0  2
    1,0        1         1      0  4
    1,1        1         1      0  1

    Closest reuse
    channel  cells  steps  between
          1      2      2  0,0 and 1,1
          2      1      -  not reused
          4      1      -  not reused
    Unused channels: 3

    Unmet demand: none

    """

  with_tool(() => {
    expect run_command("--list --save air.txt", input: before) == CommandResult { stdout: afresh }
    expect run_command("--from air.txt", input: after).stdout
      .contains("\nMap (* pinned, + new, !N unmet)\n")
    expect run_command("--list --from air.txt --save air.txt", input: after)
      == CommandResult { stdout: changed }
    expect run_command("--list --from air.txt", input: after) == CommandResult { stdout: unchanged }
  })
}

test "each channel that can't be kept is listed with its reason" with scenarios {
  air = "# last week\n4,0 4\n3,0 3 2\n2,0 2 1 2\n\n1,0 4 2\n0,0 7 1\n1,0 1\n-1,0 1\n9,9\n"
  input = """
    channels 4
    reuse 2
    demand 1 at 0,0 to 4,0
    forbid 2 at 1,0
    pin 3 at 4,0
    """
  stdout = """
    5 cells, 4 channels, reuse distance 2
    Demand 5 = 5 assigned + 0 unmet

    Changes: 7 dropped, 1 added, in 6 cells
    cell  channel  change
    -1,0        1  off the map
    0,0         7  no such channel
    1,0         1  too close
    1,0         2  forbidden
    2,0         2  over demand
    3,0         3  too close
    4,0         3  added
    4,0         4  over demand

    Map (* pinned, + new)
    cell  demand  assigned  unmet  channels
    0,0        1         1      0  1
    1,0        1         1      0  4
    2,0        1         1      0  1
    3,0        1         1      0  2
    4,0        1         1      0  3*

    Closest reuse
    channel  cells  steps  between
          1      2      2  0,0 and 2,0
          2      1      -  not reused
          3      1      -  not reused
          4      1      -  not reused

    Unmet demand: none

    """

  expect_replan("", air, input, stdout)
}

test "a plan on the air that's wrong or can't be read leaves nothing printed or saved"
    with scenarios {
  input = "channels 4\nreuse 2\ndemand 1 at 0,0 to 1,1\n"
  with_tool(() => {
    scenarios.write_file("air.txt", "0,0 1\n1,0 0\n")
    expect run_command("--from air.txt --save new.txt", input: input)
      == refused(1, "air.txt: line 2: expected a channel from 1 to 1000000000, but found '0'")
    expect run_command("--from x --save new.txt", input: input)
      == refused(2, "\"x\": no such file or folder")
    expect scenarios.read_file("new.txt") is none
  })
}

test "with nothing on the air, every channel is added, and a pin keeps its mark" with scenarios {
  air = ""
  input = """
    channels 2
    reuse 2
    demand 1 at 0,0 to 0,2
    pin 2 at 0,1
    """
  stdout = """
    3 cells, 2 channels, reuse distance 2
    Demand 3 = 3 assigned + 0 unmet

    Changes: 0 dropped, 3 added, in 3 cells
    cell  channel  change
    0,0         1  added
    0,1         2  added
    0,2         1  added

    Map (* pinned, + new)
    cell  demand  assigned  unmet  channels
    0,0        1         1      0  1+
    0,1        1         1      0  2*
    0,2        1         1      0  1+

    Closest reuse
    channel  cells  steps  between
          1      2      2  0,0 and 0,2
          2      1      -  not reused

    Unmet demand: none

    """

  expect_replan("", air, input, stdout)
}
