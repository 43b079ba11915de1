// These tests run the real main on a simulated machine.
import server/scenarios { CommandResult, run_command, start_command }

pub const strip = "channels 3\nreuse 2\ndemand 1 at 0,0 to 3,0\ndemand 3 at 1,0\npin 2 at 0,0\n"

pub fn with_tool(scene: fn()) {
  scenarios.run(main, autostart: false, files: [("strip", strip)], scene)
}

pub fn refused(exit_code: u8, message: Str) -> CommandResult {
  CommandResult { exit_code, stderr: "hexplan: {message}\n" }
}

// Plans a scenario afresh, and expects just this list.
pub fn expect_plan(input: Str, stdout: Str) {
  with_tool(() => {
    expect run_command("--list", input: input) == CommandResult { stdout }
  })
}

// Re-plans a scenario from this air, and expects just this list.
pub fn expect_replan(options: Str, air: Str, input: Str, stdout: Str) {
  with_tool(() => {
    scenarios.write_file("air.txt", air)
    expect run_command("--list --from air.txt {options}", input: input) == CommandResult { stdout }
  })
}

test "prints the plan for a file, or for standard input" with scenarios {
  stdout = """
    4 cells, 3 channels, reuse distance 2
    Demand 6 = 5 assigned + 1 unmet

    Pattern: repeats along 2,0 and 0,2 in 4 groups
    group of  cells  channels
    0,0           2  2
    1,0           2  1

    Map (* pinned, + patched in)
    cell  demand  assigned  unmet  channels
    0,0        1         1      0  2*
    1,0        3         2      1  1 3+
    2,0        1         1      0  2
    3,0        1         1      0  1

    Closest reuse
    channel  cells  steps  between
          1      2      2  1,0 and 3,0
          2      2      2  0,0 and 2,0
          3      1      -  not reused

    Unmet demand
    cell  demand  assigned  unmet  channels
    1,0        3         2      1  1 3+

    """

  with_tool(() => {
    expect run_command("--list strip") == CommandResult { stdout }
    expect run_command("--list", input: strip) == CommandResult { stdout }
    expect run_command("--list -", input: strip) == CommandResult { stdout }
  })
}

test "draws the map, unless it's asked for a list" with scenarios {
  with_tool(() => {
    expect run_command("strip").stdout.lines()[8..17] == [
      `Map (* pinned, + patched in, !N unmet)`,
      `  _____`,
      ` / 0,0 \`,
      `/   2*  \_____`,
      `\       / 1,0 \`,
      ` \_____/  1 3+ \_____`,
      `       \   !1  / 2,0 \`,
      `        \_____/   2   \_____`,
      `              \       / 3,0 \`,
    ]
    expect run_command("strip --width 16").stdout.contains("\nq from 2 to 3\n")
    expect run_command("strip --width 0").exit_code == 2
  })
}

test "a cell with too many channels to draw is listed under the map" with scenarios {
  with_tool(() => {
    stdout = run_command("", input: "channels 15\nreuse 2\ndemand 16 at 0,0").stdout
    expect stdout.contains("/  (15) \\\n\\   !1  /")
    expect stdout.contains(
      "Cells with too many channels to draw\ncell  demand  assigned  unmet  channels\n"
        + "0,0       16        15      1  1 2 3 4 5 6 7 8 9 10 11 12 13 14 15\n"
    )
  })
}

test "a scenario that's wrong or can't be read prints no plan" with scenarios {
  with_tool(() => {
    expect run_command("", input: strip + "pin 2 at 1,0") == refused(
      1,
      "line 6: can't pin channel 2 at 1,0: it's also pinned closer than the reuse distance",
    )
    expect run_command("", input: "") == refused(1, "the scenario needs a 'channels' line")
    scenarios.write_file("binary", [0xff, 0xfe])
    expect run_command("binary") == refused(1, "the scenario isn't UTF-8 text")
    expect run_command("x") == refused(2, "\"x\": no such file or folder")
    expect run_command("--unknown").exit_code == 2
  })
}

test "a map that's too large is refused, but a ban may be of any size" with scenarios {
  stdout = """
    1 cell, 2 channels, reuse distance 2
    Demand 1 = 1 assigned + 0 unmet

    Pattern: repeats along 1,1 and -1,2 in 3 groups
    group of  cells  channels
    0,0           1  2

    Map (* pinned, + patched in)
    cell  demand  assigned  unmet  channels
    0,0        1         1      0  2

    Closest reuse
    channel  cells  steps  between
          2      1      -  not reused
    Unused channels: 1

    Unmet demand: none

    """

  with_tool(() => {
    expect run_command("", input: "channels 12\nreuse 3\ndemand 1 at 0,0 radius 10000\n")
      == refused(1, "line 3: the map would have more than 2,000,000 cells")
  })

  expect_plan("channels 2\nreuse 2\ndemand 1 at 0,0\nforbid 1 at 0,0 radius 1000000000\n", stdout)
}

test "a reader that goes away ends the tool with 141" with scenarios {
  with_tool(() => {
    process = start_command("strip")
    process.close_output()
    expect process.wait_for_exit(1m) == 141
  })
}

test "saves each cell that has channels, and prints what it would have" with scenarios {
  input = strip + "demand 0 at 2,0\ndemand 1 at -10,0\ndemand 1 at -2,0\npin 3 at 1,0"
  with_tool(() => {
    scenarios.write_file("air.txt", "an older and longer file\n".repeat(9))
    expect run_command("--save air.txt", input: input) == run_command("", input: input)
    expect scenarios.read_file("air.txt") == "-10,0 1\n-2,0 3\n0,0 2\n1,0 1 3\n3,0 2\n"
  })
}

test "no plan is saved after a mistake, or printed if it can't be saved" with scenarios {
  with_tool(() => {
    scenarios.write_file("air.txt", "0,0 1\n")
    expect run_command("--save air.txt", input: strip + "pin 2 at 1,0").exit_code == 1
    expect scenarios.read_file("air.txt") == "0,0 1\n"
    expect run_command("strip --save nowhere/air.txt")
      == refused(2, "\"nowhere/air.txt\": no such file or folder")
  })
}

test "--save may name the plan on the air, but not the scenario" with scenarios {
  coast = "channels 2\nreuse 2\ndemand 1 at 0,0 to 0,1\n"
  stdout = """
    2 cells, 2 channels, reuse distance 2
    Demand 2 = 2 assigned + 0 unmet

    Changes: 0 dropped, 1 added, in 1 cell
    cell  channel  change
    0,1         1  added

    Map (* pinned, + new)
    cell  demand  assigned  unmet  channels
    0,0        1         1      0  2
    0,1        1         1      0  1+

    Closest reuse
    channel  cells  steps  between
          1      1      -  not reused
          2      1      -  not reused

    Unmet demand: none

    """

  with_tool(() => {
    scenarios.write_file("coast.txt", coast)
    scenarios.write_file("air.txt", "0,0 2\n")
    expect run_command("coast.txt --save ./coast.txt")
      == refused(2, "--save would overwrite the scenario, coast.txt")
    expect run_command("coast.txt --list --from air.txt --save air.txt") == CommandResult { stdout }
    expect scenarios.read_file("coast.txt") == coast
    expect scenarios.read_file("air.txt") == "0,0 2\n0,1 1\n"
  })
}

test "the file is replaced whole or left untouched, whatever fails" with scenarios {
  with_tool(() => {
    scenarios.write_file("air.txt", "0,0 1\n")
    scenarios.check_all_or_nothing("strip --save air.txt")
  })
}

test "an option that takes a value is refused if it's given twice" with scenarios {
  input = "channels 3\nreuse 2\ndemand 1 at 0,0 to 0,3\n"
  with_tool(() => {
    scenarios.write_file("north.txt", "0,0 3\n0,1 2\n")
    scenarios.write_file("south.txt", "0,2 1\n0,3 2\n")
    for (option, args) in [
      ("--from", "--list --from north.txt --from south.txt"),
      ("--save", "--save a.txt --list --save b.txt"),
      ("--from", "--from north.txt --from=north.txt --save a.txt"),
      ("--save", "--save=a.txt --save a.txt"),
      ("--retune", "--from north.txt --retune 0 --retune 0 --save a.txt"),
      ("--width", "--width 100 --save a.txt --width 100"),
    ] {
      expect run_command(args, input: input) == refused(2, "{option} was given twice (see --help)")
      expect scenarios.read_file("a.txt") is none and scenarios.read_file("b.txt") is none
    }
  })
}
