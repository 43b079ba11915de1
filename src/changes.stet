// The differences between the air and a plan.
import ./channels { Channel }
import ./hex { Cell }
import ./plan { Plan, Refusal, Release }

pub type Kind = added | not_kept(Refusal) | released(Release)

pub fn Kind.label(self) -> Str {
  match self {
    :added => "added"
    :not_kept(refusal) => refusal.label
    :released(release) => release.label
  }
}

pub data Change { cell: Cell, channel: Channel, kind: Kind }

spec fn differs(plan: Plan, cell: Cell, channel: Channel) -> Bool {
  plan.has(cell, channel) != plan.air.has((cell, channel))
}

fn differences(plan: Plan) -> Set<(Cell, Channel)> {
  claim every cell: Cell, channel: Channel {
    result.has((cell, channel)) == differs(plan, cell, channel)
  }

  left = plan.not_kept.keys() + plan.released.keys()
  var found = Set.of(left.filter(((cell, channel)) => not plan.has_quickly(cell, channel)))
  cells = plan.scenario.needs.keys()
  for done, cell in cells {
    invariant every other: Cell, channel: Channel {
      found.has((other, channel))
        == (differs(plan, other, channel)
          and (plan.air.has((other, channel)) or cells[..done].has(other)))
    }

    spec before = found
    channels = plan.channels(cell)
    for seen, channel in channels {
      invariant every other: Cell, any_channel: Channel {
        found.has((other, any_channel))
          == (before.has((other, any_channel))
            or (other == cell
              and channels[..seen].has(any_channel)
              and not plan.air.has((other, any_channel))))
      }

      if not plan.air.has((cell, channel)) { found.add((cell, channel)) }
    }
  }

  found
}

// Says whether this is the last thing that the plan recorded of a channel in a cell.
spec fn is_recorded(plan: Plan, change: Change) -> Bool {
  pair = (change.cell, change.channel)
  match change.kind {
    :added => not plan.air.has(pair)
    :not_kept(refusal) => plan.not_kept.get(pair) == refusal and not plan.released.has(pair)
    :released(release) => plan.released.get(pair) == release
  }
}

// A channel that wasn't kept may have come back and then been released, so that reason is later.
fn kind_of(plan: Plan, cell: Cell, channel: Channel) -> Kind {
  proved require differs(plan, cell, channel)
  claim never panics
  claim is_recorded(plan, Change { cell, channel, kind: result })

  if not plan.air.has((cell, channel)) { return :added }
  if plan.released.get((cell, channel)) is some(release) { return :released(release) }
  :not_kept(plan.not_kept[(cell, channel)])
}

// Returns each difference, by cell and then channel.
pub fn changes(plan: Plan) -> List<Change> {
  // Making these changes to the air gives exactly the plan.
  claim every cell: Cell, channel: Channel {
    differs(plan, cell, channel)
      == any change in result { change.cell == cell and change.channel == channel }
  }

  claim result.all_distinct(change => (change.cell, change.channel))
  claim every change in result { is_recorded(plan, change) }
  claim result.count(change => change.kind == :released(:moved)) <= plan.allowance
  claim every change in result {
    if plan.scenario.held.has(change.cell) { change.kind != :released(:moved) }
  }

  var pairs = differences(plan).keys()
  spec unsorted = pairs
  pairs.sort()
  proof permutation_distinct(unsorted, pairs, pair => pair)
  var listed = List<Change>()
  for done, (cell, channel) in pairs {
    invariant listed.size == done
    invariant every index, change in listed {
      (change.cell, change.channel) == pairs[index] and is_recorded(plan, change)
    }

    listed.push(Change { cell, channel, kind: kind_of(plan, cell, channel) })
  }

  spec moves = listed.filter(change => change.kind == :released(:moved))
  proof pigeonhole(moves, change => (change.cell, change.channel), plan.moved.keys())
  listed
}
