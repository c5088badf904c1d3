// Sums up a run of a firing's spans, such as a ring's, a flag's or a step's.
import ./firing { Span }
import ./tiles { Temperature }

pub data Period {
  first_line: Int,
  last_line: Int,
  from: Temperature,
  to: Temperature,
  begins_ms: Size,
  ends_ms: Size,
}

pub fn Period.of(spans: [Span]) -> Period {
  require not spans.is_empty()

  first = spans[0]
  last = spans[spans.size - 1]
  Period {
    first_line: first.line,
    last_line: last.line,
    from: first.from,
    to: last.to,
    begins_ms: first.begins_ms,
    ends_ms: last.ends_ms(),
  }
}

pub fn Period.length_ms(self) -> Size { @ends_ms - @begins_ms }
