// Stretches of time, in whole seconds since 1970. They serve for universal and local time alike.

pub const hour = 3600
pub const day = 86_400

// The seconds from `start` up to, but not including, `end`. It's empty unless start < end.
pub data Span { start: Int, end: Int }

pub fn Span.has(self, second: Int) -> Bool { @start <= second < @end }

pub fn Span.is_empty(self) -> Bool { @start >= @end }

pub fn Span.seconds(self) -> Int {
  if @is_empty() { 0 } else { @end - @start }
}

pub fn Span.contains(self, other: Span) -> Bool { @start <= other.start and other.end <= @end }

pub fn Span.overlap(self, other: Span) -> Span {
  claim every second: Int { result.has(second) == (@has(second) and other.has(second)) }

  Span { start: max(@start, other.start), end: min(@end, other.end) }
}

// A set of seconds, as spans that are in order and don't touch.
pub type SpanSet { pub readonly spans: List<Span> = [] }
  claim every span in @spans { span.start < span.end }
  claim every j in 0..@spans.size {
    every i in 0..j { @spans[i].end < @spans[j].start }
  }

pub fn SpanSet.new() -> SpanSet { SpanSet {} }

pub spec fn SpanSet.has(self, second: Int) -> Bool {
  any span in @spans { span.start <= second < span.end }
}

pub spec fn SpanSet.ends_by(self, second: Int) -> Bool {
  every span in @spans { span.end <= second }
}

// Adds a span that comes after all the others, and joins it to the last one if they touch.
pub fn SpanSet.append(edit self, span: Span) {
  proved require span.is_empty() or @ends_by(span.start)
  claim every second: Int { @has(second) == ((old self).has(second) or span.has(second)) }
  claim every limit: Int {
    if (old self).ends_by(limit) and (span.is_empty() or span.end <= limit) { @ends_by(limit) }
  }

  if span.is_empty() { return }
  if @spans.last() is some(last) and last.end == span.start {
    @spans[@spans.size - 1] = Span { start: last.start, end: span.end }
  } else {
    @spans.push(span)
  }
}

pub fn SpanSet.seconds(self) -> Int { @spans.sum(span => span.seconds()) }

// Whether all of a span's seconds are in the set.
pub fn SpanSet.contains(self, span: Span) -> Bool {
  claim if result {
    every second: Int {
      if span.has(second) { @has(second) }
    }
  }

  @spans.any(own => own.contains(span))
}

// Whether any of a span's seconds is in the set.
pub fn SpanSet.overlaps(self, span: Span) -> Bool {
  claim result == any second: Int { span.has(second) and @has(second) }

  prove every own in @spans {
    first = max(own.start, span.start)
    own.overlap(span).is_empty() or (span.has(first) and @has(first))
  }

  @spans.any(own => not own.overlap(span).is_empty())
}

// Where the spans that share a second with `span` start and end in the list.
pub fn SpanSet.places_near(self, span: Span) -> (Size, Size) {
  claim result.0 <= result.1 <= @spans.size
  claim every i in 0..result.0 { @spans[i].end <= span.start }
  claim every i in result.1..@spans.size { span.end <= @spans[i].start }

  from = @spans.partition_point(own => own.end <= span.start)
  (from, from + @spans[from..].partition_point(own => own.start < span.end))
}

// The set without the spans that are wholly outside `span`.
pub fn SpanSet.near(self, span: Span) -> SpanSet {
  claim every second: Int {
    if span.has(second) { result.has(second) == @has(second) }
  }

  (from, until) = @places_near(span)
  SpanSet { spans: copy @spans[from..until] }
}
