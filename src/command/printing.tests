// Printing a plan, as a drawing or as a list.
import server/scenarios { CommandResult, run_command, start_command }
import ../main { strip, with_tool }

test "prints the plan for a file, or for standard input" with scenarios {
  stdout = """
    4 cells, 3 channels, reuse distance 2
    Demand 6 = 5 assigned + 1 unmet

    Pattern: repeats along 2,0 and 0,2 in 4 groups
    group of  cells  channels
    0,0           2  2
    1,0           2  1

    Map (* pinned, + patched in)
    cell  demand  assigned  unmet  channels
    0,0        1         1      0  2*
    1,0        3         2      1  1 3+
    2,0        1         1      0  2
    3,0        1         1      0  1

    Closest reuse
    channel  cells  steps  between
          1      2      2  1,0 and 3,0
          2      2      2  0,0 and 2,0
          3      1      -  not reused

    Unmet demand
    cell  demand  assigned  unmet  channels
    1,0        3         2      1  1 3+

    """

  with_tool(() => {
    expect run_command("--list strip") == CommandResult { stdout }
    expect run_command("--list", input: strip) == CommandResult { stdout }
    expect run_command("--list -", input: strip) == CommandResult { stdout }
  })
}

test "draws the map, unless it's asked for a list" with scenarios {
  with_tool(() => {
    expect run_command("strip").stdout.lines()[8..17] == [
      `Map (* pinned, + patched in, !N unmet)`,
      `  _____`,
      ` / 0,0 \`,
      `/   2*  \_____`,
      `\       / 1,0 \`,
      ` \_____/  1 3+ \_____`,
      `       \   !1  / 2,0 \`,
      `        \_____/   2   \_____`,
      `              \       / 3,0 \`,
    ]
    expect run_command("strip --width 16").stdout.contains("\nq from 2 to 3\n")
    expect run_command("strip --width 0").exit_code == 2
  })
}

test "draws the example in README.md" with scenarios {
  coast = """
    # Two columns of cells along a coast, with a busy port.
    channels 4
    reuse 2

    demand 1 at 0,0 to 1,2
    demand 3 at 1,1
    forbid 1 at 0,0
    pin 2 at 0,2

    """
  stdout = """
    6 cells, 4 channels, reuse distance 2
    Demand 8 = 7 assigned + 1 unmet

    Pattern: repeats along 1,1 and -1,2 in 3 groups
    group of  cells  channels
    0,0           2  3
    0,1           2  1
    1,0           2  2

    Map (* pinned, + patched in, !N unmet)
      _____
     / 0,0 \\
    /   3   \\_____
    \\       / 1,0 \\
     \\_____/   2   \\
     / 0,1 \\       /
    /   1   \\_____/
    \\       / 1,1 \\
     \\_____/  3 4+ \\
     / 0,2 \\   !1  /
    /   2*  \\_____/
    \\       / 1,2 \\
     \\_____/   1   \\
           \\       /
            \\_____/

    Closest reuse
    channel  cells  steps  between
          1      2      2  0,1 and 1,2
          2      2      2  0,2 and 1,0
          3      2      2  0,0 and 1,1
          4      1      -  not reused

    Unmet demand
    cell  demand  assigned  unmet  channels
    1,1        3         2      1  3 4+

    """

  with_tool(() => {
    scenarios.write_file("coast.txt", coast)
    expect run_command("coast.txt") == CommandResult { stdout }
  })
}

test "a narrow drawing is cut into strips, and leaves out empty rows" with scenarios {
  input = """
    channels 3
    reuse 2
    demand 1 at 0,0 to 2,0
    demand 2 at 1,0
    demand 1 at 0,5
    forbid 3 at 1,0
    pin 1 at 0,0
    """
  stdout = """
    4 cells, 3 channels, reuse distance 2
    Demand 5 = 4 assigned + 1 unmet

    Changes: 0 dropped, 1 added, in 1 cell
    cell  channel  change
    1,0         2  added

    Map (* pinned, + new, !N unmet)

    q from 0 to 1
      _____
     / 0,0 \\
    /   1*  \\_____
    \\       / 1,0 \\
     \\_____/ 2+ !1 \\
           \\       /
            \\_____/
      :
      _____
     / 0,5 \\
    /   3   \\
    \\       /
     \\_____/

    q from 2 to 2
      _____
     / 2,0 \\
    /   1   \\
    \\       /
     \\_____/

    Closest reuse
    channel  cells  steps  between
          1      2      2  0,0 and 2,0
          2      1      -  not reused
          3      1      -  not reused

    Unmet demand
    cell  demand  assigned  unmet  channels
    1,0        2         1      1  2+

    """

  with_tool(() => {
    scenarios.write_file("air.txt", "0,0 1\n0,5 3\n2,0 1\n")
    expect run_command("--width 16 --from air.txt", input: input) == CommandResult { stdout }
  })
}

test "a cell with too many channels to draw is listed under the map" with scenarios {
  stdout = """
    1 cell, 15 channels, reuse distance 2
    Demand 16 = 15 assigned + 1 unmet

    Pattern: repeats along 1,1 and -1,2 in 3 groups
    group of  cells  channels
    0,0           1  1 2 3 4 5 6 7 8 9 10 11 12 13 14 15

    Map (* pinned, + patched in, !N unmet)
      _____
     / 0,0 \\
    /  (15) \\
    \\   !1  /
     \\_____/

    Cells with too many channels to draw
    cell  demand  assigned  unmet  channels
    0,0       16        15      1  1 2 3 4 5 6 7 8 9 10 11 12 13 14 15

    Closest reuse
    channel  cells  steps  between
          1      1      -  not reused
          2      1      -  not reused
          3      1      -  not reused
          4      1      -  not reused
          5      1      -  not reused
          6      1      -  not reused
          7      1      -  not reused
          8      1      -  not reused
          9      1      -  not reused
         10      1      -  not reused
         11      1      -  not reused
         12      1      -  not reused
         13      1      -  not reused
         14      1      -  not reused
         15      1      -  not reused

    Unmet demand
    cell  demand  assigned  unmet  channels
    0,0       16        15      1  1 2 3 4 5 6 7 8 9 10 11 12 13 14 15

    """

  with_tool(() => {
    expect run_command("", input: "channels 15\nreuse 2\ndemand 16 at 0,0\n")
      == CommandResult { stdout }
  })
}

test "--list may be given twice" with scenarios {
  input = """
    channels 3
    reuse 2
    lattice 3,0 0,3
    demand 1 at 0,0 to 3,0
    pin 3 at 3,0
    forbid 1 at 1,0
    """
  stdout = """
    4 cells, 3 channels, reuse distance 2
    Demand 4 = 4 assigned + 0 unmet

    Pattern: repeats along 3,0 and 0,3 in 9 groups
    group of  cells  channels
    0,0           2  3
    1,0           1  2
    2,0           1  1

    Map (* pinned, + patched in)
    cell  demand  assigned  unmet  channels
    0,0        1         1      0  3
    1,0        1         1      0  2
    2,0        1         1      0  1
    3,0        1         1      0  3*

    Closest reuse
    channel  cells  steps  between
          1      1      -  not reused
          2      1      -  not reused
          3      2      3  0,0 and 3,0

    Unmet demand: none

    """

  with_tool(() => {
    expect run_command("--list --list", input: input) == CommandResult { stdout }
  })
}

test "a reader that goes away ends the tool with 141" with scenarios {
  with_tool(() => {
    process = start_command("strip")
    process.close_output()
    expect process.wait_for_exit(1m) == 141
  })
}
