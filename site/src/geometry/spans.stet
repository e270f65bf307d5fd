// Stretches of a line, measured from 0 at its start to 1 at its end.

pub type Fraction = F64 where 0.0 <= it <= 1.0

// Any point of a line but its very last, which no span includes.
pub type Along = F64 where 0.0 <= it < 1.0

// It includes `from`, and leaves out `to`.
pub data Span { from: Fraction, to: Fraction }

pub const whole = Span { from: 0.0, to: 1.0 }
pub const nothing = Span { from: 0.0, to: 0.0 }

pub fn Span.has(self, at: Along) -> Bool { @from <= at < @to }
pub fn Span.is_empty(self) -> Bool { @from >= @to }

pub fn Span.overlap(self, other: Span) -> Span {
  Span { from: max(@from, other.from), to: min(@to, other.to) }
}

pub fn cover(spans: [Span], at: Along) -> Bool { spans.any(span => span.has(at)) }

// What's left of the spans once the gap is cut out of them.
pub fn without(spans: [Span], gap: Span) -> List<Span> {
  claim every at: Along { cover(result, at) == (cover(spans, at) and not gap.has(at)) }

  var left = List<Span>()
  for span in spans {
    if span.overlap(gap).is_empty() {
      left.push(span)
      continue
    }

    if span.from < gap.from { left.push(Span { from: span.from, to: gap.from }) }
    if gap.to < span.to { left.push(Span { from: gap.to, to: span.to }) }
  }

  left
}

expect without([whole], Span { from: 0.2, to: 0.5 })
  == [Span { from: 0.0, to: 0.2 }, Span { from: 0.5, to: 1.0 }]

expect without([whole], Span { from: 0.5, to: 0.5 }) == [whole]
expect without([whole], whole).is_empty()
