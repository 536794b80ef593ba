// Time is one line of minutes, on which midnight is no different from any other minute.

pub const quarter_hour = 15
pub const day_minutes = 24 * 60
pub const year_minutes = 366 * day_minutes

// The minutes that have passed since the week began, so a time in last week is negative. The range
// refuses a timestamp that was passed by mistake, and keeps wages from overflowing.
pub type Minute = Int where -year_minutes <= it <= year_minutes

// A stretch of time, which includes its start and not its end.
pub data Span { start: Minute, end: Minute } where start < end, "a span has to end after it starts"

// A day, counted from 0 for the week's first. The weeks on either side have days too.
pub type Day = Int where -7 <= it < 14

pub data TimeOfDay { hour: u8, minute: u8 } where hour < 24 and minute < 60

// Returns the span between two times on the clock. If `to` isn't later than `from`, it's on the
// next day. This takes each day to have 24 hours, so it doesn't suit a week when the clocks change.
export fn clock_span(day: Day, from: TimeOfDay, to: TimeOfDay) -> Span {
  claim result.start == day * 1440 + from.hour * 60 + from.minute
  claim result.end.floor_mod(1440) == to.hour * 60 + to.minute
  claim result.end - result.start <= 1440

  start = day * day_minutes + from.since_midnight()
  end = day * day_minutes + to.since_midnight()
  Span { start, end: if end > start { end } else { end + day_minutes } }
}

fn TimeOfDay.since_midnight(self) -> Int { Int(@hour) * 60 + @minute }

pub fn Span.length(self) -> Int { @end - @start }

pub fn Span.has(self, minute: Int) -> Bool { @start <= minute < @end }

pub spec fn is_in_any(spans: [Span], minute: Int) -> Bool {
  any span in spans { span.start <= minute < span.end }
}

pub fn Span.contains(self, inner: Span) -> Bool {
  claim result == every minute in inner.start..inner.end { @start <= minute < @end }

  @start <= inner.start and inner.end <= @end
}

pub fn Span.overlaps(self, other: Span) -> Bool {
  claim result == any minute in @start..@end { other.start <= minute < other.end }

  @start < other.end and other.start < @end
}

// The minutes between two spans, in either order. It's negative if they overlap.
pub fn Span.gap_to(self, other: Span) -> Int { max(other.start - @end, @start - other.end) }

// Neither end of the span is strictly between the two minutes.
pub spec fn Span.is_steady(self, from: Int, to: Int) -> Bool {
  not from < @start < to and not from < @end < to
}

// Returns the span's first end after `minute`, or `limit` if that comes sooner.
pub fn Span.next_change(self, minute: Int, limit: Int) -> Int {
  if minute < @start {
    min(@start, limit)
  } else if minute < @end {
    min(@end, limit)
  } else {
    limit
  }
}

pub spec fn are_steady(spans: [Span], from: Int, to: Int) -> Bool {
  every span in spans { span.is_steady(from, to) }
}

// Returns the first end of any of the spans after `minute`, or `limit` if that comes sooner.
pub fn next_change_in(spans: [Span], minute: Int, limit: Int) -> Int {
  require minute < limit
  claim minute < result <= limit and are_steady(spans, minute, result)

  var next = limit
  for span in spans { next = span.next_change(minute, next) }
  next
}
