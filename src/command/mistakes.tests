// Scenarios and options that are refused. A subject that has a file of its own has its mistakes
// there.
import server/scenarios { run_command }
import ../main { expect_plan, refused, strip, with_tool }

test "a scenario that's wrong or can't be read prints no plan" with scenarios {
  with_tool(() => {
    expect run_command("", input: strip + "pin 2 at 1,0") == refused(
      1,
      "line 6: can't pin channel 2 at 1,0: it's also pinned closer than the reuse distance",
    )
    expect run_command("", input: "") == refused(1, "the scenario needs a 'channels' line")
    scenarios.write_file("binary", [0xff, 0xfe])
    expect run_command("binary") == refused(1, "the scenario isn't UTF-8 text")
    expect run_command("x") == refused(2, "\"x\": no such file or folder")
    expect run_command("--unknown").exit_code == 2
  })
}

test "of two pins that are too close, the later one is refused" with scenarios {
  input = "channels 4\nreuse 3\ndemand 1 at 0,0 radius 2\npin 1 at 0,0\npin 1 at 1,1\n"
  message = "line 5: can't pin channel 1 at 1,1: it's also pinned closer than the reuse distance"
  with_tool(() => { expect run_command("", input: input) == refused(1, message) })
}

test "a map that's too large is refused, but a ban may be of any size" with scenarios {
  stdout = """
    1 cell, 2 channels, reuse distance 2
    Demand 1 = 1 assigned + 0 unmet

    Pattern: repeats along 1,1 and -1,2 in 3 groups
    group of  cells  channels
    0,0           1  2

    Map (* pinned, + patched in)
    cell  demand  assigned  unmet  channels
    0,0        1         1      0  2

    Closest reuse
    channel  cells  steps  between
          2      1      -  not reused
    Unused channels: 1

    Unmet demand: none

    """

  with_tool(() => {
    expect run_command("", input: "channels 12\nreuse 3\ndemand 1 at 0,0 radius 10000\n")
      == refused(1, "line 3: the map would have more than 2,000,000 cells")
  })

  expect_plan("channels 2\nreuse 2\ndemand 1 at 0,0\nforbid 1 at 0,0 radius 1000000000\n", stdout)
}

test "an option that takes a value is refused if it's given twice" with scenarios {
  input = "channels 3\nreuse 2\ndemand 1 at 0,0 to 0,3\n"
  with_tool(() => {
    scenarios.write_file("north.txt", "0,0 3\n0,1 2\n")
    scenarios.write_file("south.txt", "0,2 1\n0,3 2\n")
    for (option, args) in [
      ("--from", "--list --from north.txt --from south.txt"),
      ("--save", "--save a.txt --list --save b.txt"),
      ("--from", "--from north.txt --from=north.txt --save a.txt"),
      ("--save", "--save=a.txt --save a.txt"),
      ("--retune", "--from north.txt --retune 0 --retune 0 --save a.txt"),
      ("--width", "--width 100 --save a.txt --width 100"),
    ] {
      expect run_command(args, input: input) == refused(2, "{option} was given twice (see --help)")
      expect scenarios.read_file("a.txt") is none and scenarios.read_file("b.txt") is none
    }
  })
}
