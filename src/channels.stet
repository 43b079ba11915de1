// Channel numbers, and sets of them.
import ./hex { Positive }

pub type Channel = Positive

// The channels from `first` to `last`, including both.
pub data Span { first: Channel, last: Channel } where first <= last

pub spec fn is_in(number: Int, spans: [Span]) -> Bool {
  any span in spans { span.first <= number <= span.last }
}

// The spans are in order, with gaps between them, so one binary search answers any question.
pub type ChannelSet { pub readonly spans: List<Span> }
  claim every later in 0..@spans.size {
    every earlier in 0..later { @spans[earlier].last + 1 < @spans[later].first }
  }

pub ChannelSet is Equal

pub fn ChannelSet.new() -> ChannelSet { ChannelSet { spans: [] } }

fn ChannelSet.add(edit self, new: Span) {
  claim every number: Int {
    is_in(number, @spans) == (is_in(number, old @spans) or new.first <= number <= new.last)
  }

  // Bans are mostly written in order, and on a large map a search is slow to reach memory.
  if @spans.last() is some(highest) and highest.last + 1 < new.first {
    @spans.push(new)
    return
  }

  // The spans from `start` up to `end` overlap or touch the new one, and become part of it.
  start = @spans.partition_point(span => span.last + 1 < new.first)
  end = @spans.partition_point(span => span.first <= new.last + 1)
  merged = if start == end {
    new
  } else {
    Span { first: min(new.first, @spans[start].first), last: max(new.last, @spans[end - 1].last) }
  }

  @spans.remove_range(start, end)
  @spans.insert(start, merged)
}

pub fn ChannelSet.add_all(edit self, spans: [Span]) {
  claim every number: Int {
    is_in(number, @spans) == (is_in(number, old @spans) or is_in(number, spans))
  }

  for span in spans { @add(span) }
}

// Returns the lowest number from `start` on that isn't in the set.
pub fn ChannelSet.first_outside(self, start: Int) -> Int {
  claim result >= start and not is_in(result, @spans)
  claim every skipped in start..result { is_in(skipped, @spans) }

  index = @spans.partition_point(span => span.last < start)
  if @spans.get(index) is some(span) and span.first <= start { span.last + 1 } else { start }
}

pub fn ChannelSet.has(self, channel: Channel) -> Bool {
  claim result == is_in(channel, @spans)

  @first_outside(channel) != channel
}
