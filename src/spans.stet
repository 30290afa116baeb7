// Runs of whole days, and the days between them.
import time { Date, DayNumber }

// The ends of the calendar. A span that reaches the last day has no end.
pub const first_day = -719_528
pub const last_day = 2_932_896

// Both `first` and `last` are inside the span.
pub data Span { first: DayNumber, last: DayNumber } where first <= last

pub fn Span.has(self, day: Int) -> Bool { @first <= day <= @last }

pub spec fn has_day(spans: [Span], day: Int) -> Bool {
  any span in spans { span.first <= day <= span.last }
}

// The spans are in order, with at least one day between any two.
pub spec fn are_apart(spans: [Span]) -> Bool {
  every later in 0..spans.size {
    every earlier in 0..later { spans[earlier].last + 1 < spans[later].first }
  }
}

pub fn overlaps(spans: [Span], days: Span) -> Bool {
  claim result == any day in days.first..=days.last { has_day(spans, day) }

  prove every span in spans {
    if span.first <= days.last and days.first <= span.last {
      has_day(spans, max(span.first, days.first))
    }
  }

  spans.any(span => span.first <= days.last and days.first <= span.last)
}

// Returns the days of the calendar that are in none of `spans`, which may overlap and be in any
// order.
pub fn complement(spans: [Span]) -> List<Span> {
  claim every day: DayNumber { has_day(result, day) == not has_day(spans, day) }
  claim are_apart(result)

  sorted = spans.sorted_by(span => span.first)
  var found = List<Span>(), next = first_day  // Every day before `next` is settled.
  for at, span in sorted {
    invariant every done in sorted[..at] { done.last < next }
    invariant every gap in found { gap.last + 1 < next }
    invariant every gap in found {
      every rest in sorted[at..] { gap.last < rest.first }
    }

    invariant every day in first_day..next { has_day(found, day) == not has_day(sorted[..at], day) }

    if next < span.first { found.push(Span { first: next, last: span.first - 1 }) }
    next = max(next, span.last + 1)
  }

  if next <= last_day { found.push(Span { first: next, last: last_day }) }
  found
}

pub fn without(spans: [Span], removed: [Span]) -> List<Span> {
  claim every day: DayNumber {
    has_day(result, day) == (has_day(spans, day) and not has_day(removed, day))
  }

  claim are_apart(result)

  complement(complement(spans) + removed)
}

// Leaves out the spans that end before `from`, and keeps the others whole.
pub fn ending_from(spans: [Span], from: DayNumber) -> List<Span> {
  claim every day: DayNumber {
    if from <= day { has_day(result, day) == has_day(spans, day) }
  }

  claim every span: Span { result.has(span) == (spans.has(span) and from <= span.last) }

  spans.filter(span => from <= span.last)
}

// Spans that are apart have only one way to hold just these days.
pub proof fn one_span(spans: [Span], days: Span) {
  require are_apart(spans),
    every day: DayNumber {
      if has_day(spans, day) { days.has(day) }
    }

  claim (spans == [days]) == every day in days.first..=days.last { has_day(spans, day) }

  if every day in days.first..=days.last { has_day(spans, day) } {
    // A day is missing after the first span, so that has to be the end of `days`.
    prove not has_day(spans, spans[0].last + 1)
  }
}

Span is Shown {
  fn text(self) -> Text {
    first = Date.from_day_number(@first)
    if @last == last_day { "{first} onward" } else { "{first} to {Date.from_day_number(@last)}" }
  }
}
