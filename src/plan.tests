import ./hex
import ./parse { parse, parse_air }

const setting = "channels 4\nreuse 3\ndemand 2 at 0,0 radius 3\nforbid 2-3 at 1,1\n"

fn at(q: hex.Coordinate, r: hex.Coordinate) -> Cell { Cell { q, r } }

test "a channel is reused at the reuse distance, and no closer" {
  var plan = Plan(parse(setting))
  expect plan.assign(at(0, 0), 1)
  for cell in [at(0, 0), at(1, 0), at(1, 1), at(2, -2), at(-2, 1)] {
    expect plan.refusal(cell, 1) == :too_close
  }

  for cell in [at(3, 0), at(2, 1), at(-3, 3), at(-1, -2)] { expect plan.refusal(cell, 1) is none }
}

test "a cell takes only channels that it may use, up to its demand" {
  var plan = Plan(parse(setting))
  expect not plan.assign(at(1, 1), each(2, 3, 5))
  expect plan.assign(at(1, 1), 4) and plan.unmet(at(1, 1)) == 1
  expect plan.assign(at(0, 0), 3) and plan.assign(at(0, 0), 1) and not plan.assign(at(0, 0), 2)
  expect plan.channels(at(0, 0)) == [3, 1] and plan.unmet(at(0, 0)) == 0
}

test "a plan starts with its pins, and a repeated pin counts once" {
  plan = Plan(parse(setting + "pin 4 1 at 0,0\npin 4 at 0,0\npin 4 at 3,0"))
  expect plan.channels(at(0, 0)) == [4, 1] and plan.channels(at(3, 0)) == [4]
}

test "releasing a channel frees it for the neighbors, unless it's pinned" {
  var plan = Plan(parse(setting + "pin 4 at 0,0"))
  plan.assign(at(0, 0), 1)
  expect plan.blockers(at(1, 0), 1) == [at(0, 0)]
  plan.release(at(0, 0), 1, :moved)
  plan.release(at(0, 0), 4, :moved)
  expect plan.channels(at(0, 0)) == [4]
  expect plan.assign(at(1, 0), 1) and not plan.assign(at(1, 0), 4)
}

test "a channel is in use until its last cell releases it" {
  var plan = Plan(parse(setting + "pin 4 at 0,0"))
  plan.assign(at(0, 0), 1)
  plan.assign(at(3, 0), 1)
  plan.release(at(0, 0), 1, :moved)
  expect plan.channels_in_use() == [1, 4]
  plan.release(at(3, 0), 1, :moved)
  expect plan.channels_in_use() == [4]
}

test "pins that break a rule are refused" {
  for (pins, message) in [
    ("pin 1 at 4,0", "line 5: can't pin channel 1 at 4,0: that cell isn't on the map"),
    ("pin 5 at 0,0", "line 5: can't pin channel 5 at 0,0: there's no such channel"),
    ("pin 3 at 1,1", "line 5: can't pin channel 3 at 1,1: that cell forbids it"),
    (
      "pin 1 2 3 at 0,0",
      "line 5: can't pin channel 3 at 0,0: that would be more than the cell's demand",
    ),
    (
      "pin 1 at 0,0\npin 1 at 1,1",
      "line 6: can't pin channel 1 at 1,1: it's also pinned closer than the reuse distance",
    ),
  ] {
    _ = Plan(parse(setting + pins)) catch mistake {
      expect mistake.describe() == message
      continue
    }

    panic("{pins} was accepted")
  }
}

fn kept(lines: Str, air: Str) -> Plan {
  var plan = Plan(parse(setting + lines))
  plan.keep_all(parse_air(air), allowance: 2)
  plan
}

test "a channel on the air is dropped for the first reason that applies" {
  // The pin is too close to each cell on the map here, and 1,1 is full.
  plan = kept("pin 2 at 0,0\npin 1 4 at 1,1\ndemand 0 at 1,0", "4,0 5\n1,1 5 2\n1,0 3 2")
  expect plan.not_kept == Map.of_pairs([
    ((at(4, 0), 5), :off_the_map),
    ((at(1, 1), 5), :no_such_channel),
    ((at(1, 1), 2), :forbidden),
    ((at(1, 0), 2), :too_close),
    ((at(1, 0), 3), :demand_met),
  ])
}

test "pins come first, then the earlier cell, and then the lower channel" {
  plan = kept("pin 4 at 1,0", "1,0 4 3\n0,0 4 3 2 1\n-1,0 1")
  expect plan.channels(at(-1, 0)) == [1] and plan.channels(at(0, 0)) == [2, 3]
  expect plan.channels(at(1, 0)) == [4] and not plan.not_kept.has((at(1, 0), 4))
}

test "a held cell comes before an earlier cell, but after a pin" {
  plan = kept("pin 4 at -1,0\nhold 1,0", "0,0 1 2\n1,0 1 4")
  expect plan.channels(at(1, 0)) == [1] and plan.channels(at(0, 0)) == [2]
  expect plan.not_kept.get((at(1, 0), 4)) == :too_close
}

test "only an on-air channel that's moved counts toward the allowance, and only once" {
  var plan = kept("", "0,0 1\n3,0 1")
  plan.assign(at(0, 0), 2)
  plan.release(at(0, 0), 2, :moved)
  plan.release(at(3, 0), 1, :given_up)
  expect plan.allowance_left() == 2
  for _ in 0..2 {
    plan.release(at(0, 0), 1, :moved)
    expect plan.assign(at(0, 0), 1) and plan.allowance_left() == 1
  }
}
