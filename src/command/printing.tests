// Printing a plan, as a drawing or as a list.
import server/scenarios { CommandResult, run_command, start_command }
import ../main { strip, with_tool }

test "prints the plan for a file, or for standard input" with scenarios {
  stdout = """
    4 cells, 3 channels, reuse distance 2
    Demand 6 = 5 assigned + 1 unmet

    Pattern: repeats along 2,0 and 0,2 in 4 groups
    group of  cells  channels
    0,0           2  2
    1,0           2  1

    Map (* pinned, + patched in)
    cell  demand  assigned  unmet  channels
    0,0        1         1      0  2*
    1,0        3         2      1  1 3+
    2,0        1         1      0  2
    3,0        1         1      0  1

    Closest reuse
    channel  cells  steps  between
          1      2      2  1,0 and 3,0
          2      2      2  0,0 and 2,0
          3      1      -  not reused

    Unmet demand
    cell  demand  assigned  unmet  channels
    1,0        3         2      1  1 3+

    """

  with_tool(() => {
    expect run_command("--list strip") == CommandResult { stdout }
    expect run_command("--list", input: strip) == CommandResult { stdout }
    expect run_command("--list -", input: strip) == CommandResult { stdout }
  })
}

test "draws the map, unless it's asked for a list" with scenarios {
  with_tool(() => {
    expect run_command("strip").stdout.lines()[8..17] == [
      `Map (* pinned, + patched in, !N unmet)`,
      `  _____`,
      ` / 0,0 \`,
      `/   2*  \_____`,
      `\       / 1,0 \`,
      ` \_____/  1 3+ \_____`,
      `       \   !1  / 2,0 \`,
      `        \_____/   2   \_____`,
      `              \       / 3,0 \`,
    ]
    expect run_command("strip --width 16").stdout.contains("\nq from 2 to 3\n")
    expect run_command("strip --width 0").exit_code == 2
  })
}

test "a cell with too many channels to draw is listed under the map" with scenarios {
  with_tool(() => {
    stdout = run_command("", input: "channels 15\nreuse 2\ndemand 16 at 0,0").stdout
    expect stdout.contains("/  (15) \\\n\\   !1  /")
    expect stdout.contains(
      "Cells with too many channels to draw\ncell  demand  assigned  unmet  channels\n"
        + "0,0       16        15      1  1 2 3 4 5 6 7 8 9 10 11 12 13 14 15\n"
    )
  })
}

test "a reader that goes away ends the tool with 141" with scenarios {
  with_tool(() => {
    process = start_command("strip")
    process.close_output()
    expect process.wait_for_exit(1m) == 141
  })
}
