// Stretches of ticks, and lists of them. The bars, the chart and the coach's record are made of
// these.

// This includes `from`, but not `until`.
pub data Span { from: Int, until: Int }

pub fn Span.ticks(self) -> Int { @until - @from }

pub fn Span.middle(self) -> Int { @from + @ticks() / 2 }

pub fn Span.has(self, tick: Int) -> Bool { @from <= tick < @until }

// The ticks that are in both, if there are any.
pub fn Span.overlap(self, other: Span) -> Span? {
  part = Span { from: max(@from, other.from), until: min(@until, other.until) }
  if part.ticks() > 0 { part } else { none }
}

// Lengthens the last span if it ends just before `tick`, and otherwise starts a new one.
pub fn add_tick(edit spans: List<Span>, tick: Int) {
  claim every other: Int {
    not covers(spans, other) or other == tick or covers(old spans, other)
  }

  if not spans.is_empty() and spans[spans.size - 1].until == tick {
    spans[spans.size - 1].until += 1
  } else {
    spans.push(Span { from: tick, until: tick + 1 })
  }
}

// The parts of the spans that come before `tick`.
pub fn cut_off(spans: [Span], tick: Int) -> List<Span> {
  spans.filter(span => span.from < tick).map(span => Span { ..span, until: min(span.until, tick) })
}

// The spans that haven't wholly passed by `tick`.
pub fn still_to_end(spans: [Span], tick: Int) -> List<Span> {
  claim every other: Int { not covers(result, other) or covers(spans, other) }

  spans.filter(span => span.until > tick)
}

// Makes one span of any that overlap or touch, and puts them in order.
pub fn join(spans: [Span]) -> List<Span> {
  claim every tick: Int { covers(result, tick) == covers(spans, tick) }
  claim every i in 1..result.size { result[i - 1].until < result[i].from }

  in_order = spans.sorted_by(span => span.from)
  var joined = List<Span>()
  for at, span in in_order {
    invariant every tick: Int { covers(joined, tick) == covers(in_order[..at], tick) }
    invariant joined.is_empty()
      or every later in in_order[at..] { joined[joined.size - 1].from <= later.from }

    if not joined.is_empty() and span.from <= joined[joined.size - 1].until {
      edit latest = joined[joined.size - 1]
      latest.until = max(latest.until, span.until)
    } else {
      joined.push(span)
    }
  }

  joined
}

pub spec fn covers(spans: [Span], tick: Int) -> Bool {
  any span in spans { span.from <= tick < span.until }
}
