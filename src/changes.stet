// The differences between the air and a plan.
import ./channels { Channel }
import ./hex { Cell }
import ./plan { Plan, Refusal, Release }

pub type Kind = added | not_kept(Refusal) | released(Release)

pub fn Kind.label(self) -> Str {
  match self {
    :added => "added"
    :not_kept(refusal) => refusal.label
    :released(release) => release.label
  }
}

pub data Change { cell: Cell, channel: Channel, kind: Kind }

fn differences(plan: Plan) -> Set<(Cell, Channel)> {
  left = plan.not_kept.keys() + plan.released.keys()
  var found = Set.of(left.filter(((cell, channel)) => not plan.is_user(cell, channel)))
  for cell, _ in plan.scenario.needs {
    for channel in plan.channels(cell) {
      if not plan.air.has((cell, channel)) { found.add((cell, channel)) }
    }
  }

  found
}

// A channel that wasn't kept may have come back and then been released, so that reason is later.
fn kind_of(plan: Plan, cell: Cell, channel: Channel) -> Kind {
  if not plan.air.has((cell, channel)) { return :added }
  if plan.released.get((cell, channel)) is some(release) { return :released(release) }
  :not_kept(plan.not_kept[(cell, channel)])
}

// Returns each difference, by cell and then channel.
pub fn changes(plan: Plan) -> List<Change> {
  differences(plan)
    .keys()
    .sorted()
    .map(((cell, channel)) => Change { cell, channel, kind: kind_of(plan, cell, channel) })
}
