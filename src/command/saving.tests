// What --save writes, and the files that it leaves alone.
import server/scenarios { CommandResult, run_command }
import ../main { refused, strip, with_tool }

test "saves each cell that has channels, and prints what it would have" with scenarios {
  input = strip + "demand 0 at 2,0\ndemand 1 at -10,0\ndemand 1 at -2,0\npin 3 at 1,0"
  with_tool(() => {
    scenarios.write_file("air.txt", "an older and longer file\n".repeat(9))
    expect run_command("--save air.txt", input: input) == run_command("", input: input)
    expect scenarios.read_file("air.txt") == "-10,0 1\n-2,0 3\n0,0 2\n1,0 1 3\n3,0 2\n"
  })
}

test "no plan is saved after a mistake, or printed if it can't be saved" with scenarios {
  with_tool(() => {
    scenarios.write_file("air.txt", "0,0 1\n")
    expect run_command("--save air.txt", input: strip + "pin 2 at 1,0").exit_code == 1
    expect scenarios.read_file("air.txt") == "0,0 1\n"
    expect run_command("strip --save nowhere/air.txt")
      == refused(2, "\"nowhere/air.txt\": no such file or folder")
  })
}

test "--save may name the plan on the air, but not the scenario" with scenarios {
  coast = "channels 2\nreuse 2\ndemand 1 at 0,0 to 0,1\n"
  stdout = """
    2 cells, 2 channels, reuse distance 2
    Demand 2 = 2 assigned + 0 unmet

    Changes: 0 dropped, 1 added, in 1 cell
    cell  channel  change
    0,1         1  added

    Map (* pinned, + new)
    cell  demand  assigned  unmet  channels
    0,0        1         1      0  2
    0,1        1         1      0  1+

    Closest reuse
    channel  cells  steps  between
          1      1      -  not reused
          2      1      -  not reused

    Unmet demand: none

    """

  with_tool(() => {
    scenarios.write_file("coast.txt", coast)
    scenarios.write_file("air.txt", "0,0 2\n")
    expect run_command("coast.txt --save ./coast.txt")
      == refused(2, "--save would overwrite the scenario, coast.txt")
    expect run_command("coast.txt --list --from air.txt --save air.txt") == CommandResult { stdout }
    expect scenarios.read_file("coast.txt") == coast
    expect scenarios.read_file("air.txt") == "0,0 2\n0,1 1\n"
  })
}

test "the file is replaced whole or left untouched, whatever fails" with scenarios {
  with_tool(() => {
    scenarios.write_file("air.txt", "0,0 1\n")
    scenarios.check_all_or_nothing("strip --save air.txt")
  })
}
