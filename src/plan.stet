// A plan, and the rules that it keeps. Only this module can change one, so the code that chooses
// channels can be as clever as it likes and still can't break a rule.
import ./channels { Channel, is_in }
import ./hex { Cell, Count, steps }
import ./nearby { Nearby, has_no_repeats }
import ./scenario { Air, Mistake, Pin, Scenario }

pub type Plan {
  pub readonly scenario: Scenario,
  assigned: Map<Cell, List<Channel>> = Map(),
  users: Map<Channel, Nearby> = Map(),  // This is `assigned` again, by channel.
  pub readonly pinned: Set<(Cell, Channel)> = Set(),

  // What was on the air, and what became of it. A plan that's made afresh has none of this.
  pub readonly air: Air = Set(),
  pub readonly not_kept: Map<(Cell, Channel), Refusal> = Map(),
  pub readonly released: Map<(Cell, Channel), Release> = Map(),  // This has the last reason.
  pub readonly moved: Set<(Cell, Channel)> = Set(),  // These count, even if they came back.
  pub readonly allowance: Count = 0,  // This many on-air channels may be moved to make room.
}
  // Two cells closer than the reuse distance never share a channel.
  claim every a: Cell, b: Cell, channel: Channel {
    if a != b and @has(a, channel) and @has(b, channel) { steps(a, b) >= @scenario.reuse }
  }

  // Only a channel that exists is assigned, to a cell on the map that doesn't forbid it.
  claim every cell: Cell, channel: Channel {
    if @has(cell, channel) {
      channel <= @scenario.channel_count
        and @scenario.needs.get(cell) is some(need)
        and every span in need.forbidden.spans { channel < span.first or channel > span.last }
    }
  }

  // A pinned channel stays in its cell.
  claim every cell: Cell, channel: Channel {
    if @pinned.has((cell, channel)) { @has(cell, channel) }
  }

  // No cell has more than its demand, or has a channel twice.
  claim every cell, channels in @assigned {
    @scenario.needs.get(cell) is some(need) and channels.size <= need.demand
  }
  claim every _, channels in @assigned {
    every channel in channels { channels.count(other => other == channel) == 1 }
  }

  // A channel on the air is still in its cell, or else there's a reason that it left.
  claim every cell: Cell, channel: Channel {
    if @air.has((cell, channel)) {
      @has(cell, channel) or @not_kept.has((cell, channel)) or @released.has((cell, channel))
    } else {
      not @not_kept.has((cell, channel)) and not @released.has((cell, channel))
    }
  }

  // No more on-air channels are moved than the allowance.
  claim @moved.size <= @allowance
  claim every pair, reason in @released {
    if reason == :moved { @moved.has(pair) }
  }

  // No on-air channel is ever moved from a held cell, even to come back.
  claim every cell: Cell, channel: Channel {
    if @moved.has((cell, channel)) { not @scenario.held.has(cell) }
  }

  claim every _, users in @users { users.reach == @scenario.reuse }
  claim every cell: Cell, channel: Channel {
    @has(cell, channel) == (@users.get(channel) is some(users) and users.has(cell))
  }

// Says whether a channel is assigned to a cell.
pub fn Plan.has(self, cell: Cell, channel: Channel) -> Bool {
  @assigned.get(cell) is some(channels) and channels.has(channel)
}

// This is `has`, in a time that doesn't grow with the number of channels in the cell.
pub fn Plan.has_quickly(self, cell: Cell, channel: Channel) -> Bool {
  claim result == @has(cell, channel)

  @users.get(channel) is some(users) and users.has(cell)
}

// Returns a cell's channels, in the order that they were assigned.
pub fn Plan.channels(self, cell: Cell) -> [Channel] {
  claim every channel: Channel { result.has(channel) == @has(cell, channel) }

  if @assigned.get(cell) is some(channels) { channels[..] } else { [] }
}

pub fn Plan.users_of(self, channel: Channel) -> List<Cell> {
  claim every cell: Cell { result.has(cell) == @has(cell, channel) }
  claim has_no_repeats(result)

  users = @users.get(channel) else return []
  users.cells()
}

fn Plan.is_in_use(self, channel: Channel) -> Bool {
  claim result == any cell: Cell { @has(cell, channel) }

  cells = @users_of(channel)
  prove if cells.size > 0 { @has(cells[0], channel) }
  cells.size > 0
}

// Returns each channel that some cell has, from the lowest up.
pub fn Plan.channels_in_use(self) -> List<Channel> {
  claim every channel: Channel {
    result.has(channel) == any cell: Cell { @has(cell, channel) }
  }

  claim every index in 1..result.size { result[index - 1] < result[index] }

  in_use = @users.keys().filter(channel => @is_in_use(channel))
  prove in_use.all_distinct(channel => channel)
  prove every channel: Channel {
    in_use.has(channel) == (@users.has(channel) and @is_in_use(channel))
  }

  spec unsorted = in_use
  in_order = in_use.sorted()
  proof permutation_distinct(unsorted, in_order, channel => channel)
  prove every channel: Channel { in_order.has(channel) == unsorted.has(channel) }
  in_order
}

// Returns how many more channels a cell needs. A cell that's off the map needs none.
pub fn Plan.unmet(self, cell: Cell) -> Int {
  claim result >= 0
  claim if @scenario.needs.get(cell) is some(need) { @channels(cell).size + result == need.demand }

  need = @scenario.needs.get(cell) else return 0
  need.demand - @channels(cell).size
}

pub fn Plan.total_unmet(self) -> Int { @scenario.needs.keys().sum(cell => @unmet(cell)) }

// Says whether a channel is unused in a cell and in all that are closer than the reuse distance.
pub fn Plan.is_clear(self, cell: Cell, channel: Channel) -> Bool {
  claim result == every other: Cell {
    if @has(other, channel) { steps(cell, other) >= @scenario.reuse }
  }

  users = @users.get(channel) else return true
  not users.has_close(cell)
}

// Returns the cells whose use of a channel keeps it from being clear.
pub fn Plan.blockers(self, cell: Cell, channel: Channel) -> List<Cell> {
  claim every other: Cell {
    result.has(other) == (@has(other, channel) and steps(cell, other) < @scenario.reuse)
  }

  claim has_no_repeats(result)

  users = @users.get(channel) else return []
  users.close_to(cell)
}

// Says whether a cell could simply take a channel, if its demand allowed, with no other change.
pub spec fn Plan.is_free(self, cell: Cell, channel: Channel) -> Bool {
  channel <= @scenario.channel_count
    and @scenario.needs.get(cell) is some(need)
    and not is_in(channel, need.forbidden.spans)
    and every other: Cell {
      if @has(other, channel) { steps(cell, other) >= @scenario.reuse }
    }
}

// Says whether a cell has its whole demand, or else has no channel that it could simply take.
pub spec fn Plan.is_filled(self, cell: Cell) -> Bool {
  @unmet(cell) == 0 or every channel: Channel { not @is_free(cell, channel) }
}

pub spec fn Plan.is_all_filled(self) -> Bool {
  every cell: Cell { @is_filled(cell) }
}

pub spec fn Plan.is_within(self, other: Plan) -> Bool {
  every cell: Cell, channel: Channel {
    if @has(cell, channel) { other.has(cell, channel) }
  }
}

pub spec fn Plan.has_same_channels(self, other: Plan) -> Bool {
  every cell: Cell, channel: Channel { @has(cell, channel) == other.has(cell, channel) }
}

// A cell that has only some of its channels has fewer.
pub proof fn part_is_smaller(part: Plan, whole: Plan, cell: Cell) {
  require part.is_within(whole)
  claim part.channels(cell).size <= whole.channels(cell).size
  claim if part.channels(cell).size == whole.channels(cell).size {
    every channel: Channel { part.has(cell, channel) == whole.has(cell, channel) }
  }

  pigeonhole(part.channels(cell), channel => channel, whole.channels(cell))
}

// The reason is worded for a pin, and the label for a channel on the air.
pub table Refusal | label: Str        | reason: Str {
  off_the_map     | "off the map"     | "that cell isn't on the map"
  no_such_channel | "no such channel" | "there's no such channel"
  forbidden       | "forbidden"       | "that cell forbids it"
  demand_met      | "over demand"     | "that would be more than the cell's demand"
  too_close       | "too close"       | "it's also pinned closer than the reuse distance"
}

// Returns the reason that a cell can't be given a channel, if there is one.
pub fn Plan.refusal(self, cell: Cell, channel: Channel) -> Refusal? {
  claim (result is none) == (@is_free(cell, channel) and @unmet(cell) > 0)

  need = @scenario.needs.get(cell) else return :off_the_map
  if channel > @scenario.channel_count { return :no_such_channel }
  if need.forbidden.has(channel) { return :forbidden }
  if not @is_clear(cell, channel) { return :too_close }
  if @unmet(cell) == 0 { return :demand_met }
  none
}

// Gives a cell a channel, or returns false if that would break a rule.
pub fn Plan.assign(edit self, cell: Cell, channel: Channel) -> ignorable Bool {
  claim result == ((old self).refusal(cell, channel) is none)
  claim result or identical(self, old self)
  claim every other: Cell, any_channel: Channel {
    @has(other, any_channel)
      == ((old self).has(other, any_channel)
        or (result and other == cell and any_channel == channel))
  }

  claim every other: Cell {
    @channels(other).size == (old self).channels(other).size + Int(result and other == cell)
  }

  if @refusal(cell, channel) is not none { return false }
  @assigned.get_or_insert(cell, []).push(channel)
  @users.get_or_insert(channel, Nearby(@scenario.reuse)).add(cell)
  true
}

// Returns the first reason to drop a channel that's on the air, in the words of README.md.
pub spec fn Plan.reason_to_drop(self, cell: Cell, channel: Channel) -> Refusal? {
  need = @scenario.needs.get(cell) else return :off_the_map
  if channel > @scenario.channel_count { return :no_such_channel }
  if is_in(channel, need.forbidden.spans) { return :forbidden }
  if any other: Cell {
    other != cell and @has(other, channel) and steps(cell, other) < @scenario.reuse
  } {
    return :too_close
  }

  if @channels(cell).size == need.demand and not @has(cell, channel) { return :demand_met }
  none
}

// Keeps a channel that's on the air, or notes why it can't be kept.
fn Plan.keep(edit self, cell: Cell, channel: Channel) {
  spec reason = (old self).reason_to_drop(cell, channel)
  claim never panics
  claim every other: Cell, any_channel: Channel {
    is_this = other == cell and any_channel == channel
    pair = (other, any_channel)
    @has(other, any_channel) == ((old self).has(other, any_channel) or (is_this and reason is none))
      and @air.has(pair) == (is_this or (old @air).has(pair))
      and @not_kept.get(pair)
        == if is_this and reason is not none { reason } else { (old @not_kept).get(pair) }
  }

  claim every other: Cell { @channels(other).size >= (old self).channels(other).size }

  if not @assign(cell, channel) and not @has_quickly(cell, channel) {
    @not_kept[(cell, channel)] = @refusal(cell, channel) else panic("it was refused for a reason")
  }

  @air.add((cell, channel))
}

pub spec fn Plan.has_no_air(self) -> Bool { @air.is_empty() and @moved.is_empty() }

// Each channel that wasn't kept would still break a rule.
pub spec fn Plan.drops_have_cause(self) -> Bool {
  every cell: Cell, channel: Channel {
    if @not_kept.has((cell, channel)) { @reason_to_drop(cell, channel) is not none }
  }
}

// A held cell lost a channel as too close only to another held cell, or to one that had it before.
spec fn Plan.held_went_first(self, before: Plan) -> Bool {
  every cell: Cell, channel: Channel {
    if @scenario.held.has(cell) and @not_kept.get((cell, channel)) == :too_close {
      any other: Cell {
        other != cell
          and @has(other, channel)
          and steps(cell, other) < @scenario.reuse
          and (@scenario.held.has(other) or before.has(other, channel))
      }
    }
  }
}

// Keeps what it can of the air, cell by cell and lowest channel first. The held cells go first.
pub fn Plan.keep_all(edit self, air: Air, allowance: Count = 0) {
  proved require @has_no_air()
  claim @allowance == allowance
  claim every cell: Cell, channel: Channel { @air.has((cell, channel)) == air.has((cell, channel)) }

  claim every cell: Cell, channel: Channel {
    @has(cell, channel)
      == ((old self).has(cell, channel)
        or (@air.has((cell, channel)) and not @not_kept.has((cell, channel))))
  }

  claim @drops_have_cause()
  claim @held_went_first(old self)

  @allowance = allowance
  @air.reserve(air.size)
  in_order = air.keys().sorted()
  first = in_order.filter(((cell, _)) => @scenario.held.has(cell))
  spec held_count = first.size
  pairs = first + in_order.filter(((cell, _)) => not @scenario.held.has(cell))
  prove every pair: (Cell, Channel) { in_order.has(pair) == air.has(pair) }
  prove every pair: (Cell, Channel) { pairs.has(pair) == in_order.has(pair) }
  prove every index, pair in pairs { @scenario.held.has(pair.0) == (index < held_count) }
  for done, pair in pairs {
    invariant every cell: Cell, channel: Channel {
      @air.has((cell, channel)) == pairs[..done].has((cell, channel))
    }

    invariant every cell: Cell, channel: Channel {
      @has(cell, channel)
        == ((old self).has(cell, channel)
          or (@air.has((cell, channel)) and not @not_kept.has((cell, channel))))
    }

    invariant @drops_have_cause()
    invariant @held_went_first(old self)
    invariant every cell: Cell, channel: Channel {
      if done <= held_count and @air.has((cell, channel)) { @scenario.held.has(cell) }
    }

    @keep(pair.0, pair.1)
  }
}

// Why a cell is asked for a channel that it has.
pub table Release | label: Str {
  moved           | "moved"
  given_up        | "given up"
}

// Says whether a held cell had this channel on the air. One that it has gained since isn't held.
pub fn Plan.is_held(self, cell: Cell, channel: Channel) -> Bool {
  @scenario.held.has(cell) and @air.has((cell, channel))
}

// Says whether moving a cell off a channel would count toward the allowance.
pub fn Plan.move_counts(self, cell: Cell, channel: Channel) -> Bool {
  @air.has((cell, channel)) and not @moved.has((cell, channel))
}

pub fn Plan.allowance_left(self) -> Int { @allowance - @moved.size }

// Takes a channel away from a cell, unless it's pinned there.
pub fn Plan.release(edit self, cell: Cell, channel: Channel, reason: Release) {
  proved require if reason == :moved { not @is_held(cell, channel) }

  // The reason has to be true: the cell has another channel to move to and the move fits the
  // allowance, or else it's close to a dark cell.
  proved require if reason == :moved {
    Int(@move_counts(cell, channel)) <= @allowance_left() and any to: Channel { @is_free(cell, to) }
  }

  proved require if reason == :given_up {
    any dark: Cell {
      @channels(dark).size == 0 and @unmet(dark) > 0 and steps(dark, cell) < @scenario.reuse
    }
  }

  spec is_lost = (old self).has(cell, channel) and not (old @pinned).has((cell, channel))
  claim every pair: (Cell, Channel) {
    is_this = is_lost and pair == (cell, channel) and @air.has(pair)
    @released.get(pair) == (if is_this { some(reason) } else { (old @released).get(pair) })
      and @moved.has(pair) == ((old @moved).has(pair) or (is_this and reason == :moved))
  }

  claim @moved.size
    == old @moved.size + Int(is_lost and reason == :moved and (old self).move_counts(cell, channel))
  claim every other: Cell, any_channel: Channel {
    if other == cell and any_channel == channel and not @pinned.has((cell, channel)) {
      not @has(other, any_channel)
    } else {
      @has(other, any_channel) == (old self).has(other, any_channel)
    }
  }

  claim every other: Cell {
    is_released = other == cell and (old self).has(cell, channel) and not @has(cell, channel)
    @channels(other).size == (old self).channels(other).size - Int(is_released)
  }

  if @pinned.has((cell, channel)) or not @has(cell, channel) { return }
  spec had = @assigned[cell]
  prove had.count(other => other == channel) == 1
  prove had.count(other => other != channel) == had.size - 1
  @assigned[cell].retain(other => other != channel)
  prove @assigned[cell].size == had.size - 1
  prove every _, channels in @assigned {
    every kept in channels { channels.count(other => other == kept) == 1 }
  }

  @users[channel].remove(cell)
  if @air.has((cell, channel)) {
    @released[(cell, channel)] = reason
    if reason == :moved { @moved.add((cell, channel)) }
  }
}

// Returns the channels that are pinned in a cell. The same pin given twice counts once.
spec fn pinned_in(pins: [Pin], cell: Cell) -> [Channel] {
  claim every channel: Channel {
    result.has(channel) == any pin in pins { pin.cell == cell and pin.channel == channel }
  }

  last = pins.last() else return []
  earlier = pinned_in(pins[..pins.size - 1], cell)
  if last.cell == cell and not earlier.has(last.channel) {
    earlier + [last.channel]
  } else {
    earlier
  }
}

proof fn more_pins_take_more_room(pins: [Pin], count: Int, cell: Cell) {
  require 0 <= count <= pins.size
  claim pinned_in(pins[..count], cell).size <= pinned_in(pins, cell).size

  if count < pins.size { more_pins_take_more_room(pins[..pins.size - 1], count, cell) }
}

// Says whether the pins alone keep every rule. It's worded without the code that refuses them.
pub spec fn pins_keep_rules(scenario: Scenario) -> Bool {
  every pin in scenario.pins {
    pin.channel <= scenario.channel_count
      and scenario.needs.get(pin.cell) is some(need)
      and pinned_in(scenario.pins, pin.cell).size <= need.demand
      and (every span in need.forbidden.spans {
        pin.channel < span.first or pin.channel > span.last
      })
      and every other in scenario.pins {
        if other.channel == pin.channel and other.cell != pin.cell {
          steps(pin.cell, other.cell) >= scenario.reuse
        }
      }
  }
}

fn Plan.pin(edit self, pin: Pin) {
  spec is_new = not (old self).has(pin.cell, pin.channel)
  claim fails == (is_new and (old self).refusal(pin.cell, pin.channel) is not none)
  claim if succeeds {
    every cell: Cell, channel: Channel {
      is_this = cell == pin.cell and channel == pin.channel
      @has(cell, channel) == (is_this or (old self).has(cell, channel))
        and @pinned.has((cell, channel)) == (is_this or (old @pinned).has((cell, channel)))
    }
  }

  claim if succeeds {
    every cell: Cell {
      @channels(cell).size == (old self).channels(cell).size + Int(is_new and cell == pin.cell)
    }
  }

  if not @has_quickly(pin.cell, pin.channel) {
    if @refusal(pin.cell, pin.channel) is some(refusal) {
      message = "can't pin channel {pin.channel} at {pin.cell}: {refusal.reason}"
      fail Mistake { line_number: pin.line_number, message }
    }

    @assign(pin.cell, pin.channel)
  }

  @pinned.add((pin.cell, pin.channel))
}

// Starts a plan that has just the pinned channels. It fails just if they break a rule.
pub fn Plan.new(scenario: Scenario) -> Plan {
  claim succeeds == pins_keep_rules(scenario)
  claim if succeeds { identical(result.scenario, scenario) and result.has_no_air() }
  claim if succeeds {
    every pin in scenario.pins { result.pinned.has((pin.cell, pin.channel)) }
  }

  claim if succeeds {
    every cell: Cell, channel: Channel {
      if result.has(cell, channel) { pinned_in(scenario.pins, cell).has(channel) }
    }
  }

  var plan = Plan { scenario }
  for done, pin in scenario.pins {
    invariant every cell: Cell, channel: Channel {
      plan.has(cell, channel) == pinned_in(scenario.pins[..done], cell).has(channel)
        and plan.has(cell, channel) == plan.pinned.has((cell, channel))
    }

    invariant every cell: Cell {
      plan.channels(cell).size == pinned_in(scenario.pins[..done], cell).size
    }

    proof more_pins_take_more_room(scenario.pins, done + 1, pin.cell)
    prove if pins_keep_rules(scenario) {
      plan.has(pin.cell, pin.channel) or plan.refusal(pin.cell, pin.channel) is none
    }

    plan.pin(pin)
  }

  prove every pin in scenario.pins { plan.has(pin.cell, pin.channel) }
  plan
}
