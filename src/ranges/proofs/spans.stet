// Proves that some numbers, each within its own span, can add up to just the values within the sum
// of their spans. None of this is ever run.

// The whole numbers from `least` to `greatest`, or from `least` on. They can be beyond any i128.
pub spec data Span { least: Int, greatest: Int? }

pub spec fn Span.has(self, value: Int) -> Bool {
  @least <= value and if @greatest is some(greatest) { value <= greatest }
}

pub spec fn just(value: Int) -> Span { Span { least: value, greatest: value } }

pub spec fn Span.within(self, other: Span) -> Span {
  Span {
    least: max(@least, other.least),
    greatest: if @greatest is some(own) {
      min(own, other.greatest else own)
    } else {
      other.greatest
    },
  }
}

pub spec fn least_sum(spans: [Span]) -> Int { spans.sum(span => span.least) }

pub spec fn greatest_sum(spans: [Span]) -> Int { spans.sum(span => span.greatest else 0) }

pub spec fn unbounded(spans: [Span]) -> Int { spans.count(span => span.greatest is none) }

pub spec fn total(spans: [Span]) -> Span {
  Span {
    least: least_sum(spans),
    greatest: if unbounded(spans) > 0 { none } else { greatest_sum(spans) },
  }
}

pub spec fn holds(spans: [Span], values: [Int]) -> Bool {
  spans.size == values.size and every at in 0..spans.size { spans[at].has(values[at]) }
}

pub proof fn sum_is_within(spans: [Span], values: [Int]) {
  require holds(spans, values)
  claim total(spans).has(values.sum())

  if spans.size > 0 {
    sum_is_within(spans[..spans.size - 1], values[..spans.size - 1])
  }
}

// Shares an amount out among the spans. `example` shows that none of them is empty.
pub spec fn shares(spans: [Span], example: [Int], amount: Int) -> [Int] {
  require holds(spans, example), total(spans).has(amount)
  claim holds(spans, result) and result.sum() == amount

  if spans.size == 0 { return [] }

  at = spans.size - 1
  proof sum_is_within(spans[..at], example[..at])
  most = amount - least_sum(spans[..at])
  share = min(most, spans[at].greatest else most)
  shares(spans[..at], example[..at], amount - share) + [share]
}
