// Stretches of consecutive positions in a list.

// A span includes both its first and its last position.
pub data Span { first: Size, last: Size } where first <= last

pub spec fn covers(spans: [Span], at: Int) -> Bool {
  any span in spans { span.first <= at <= span.last }
}

pub spec fn is_within(inner: Span, spans: [Span]) -> Bool {
  any span in spans { span.first <= inner.first and inner.last <= span.last }
}

// Returns each unbroken stretch of flags that are true.
pub fn of(flags: [Bool]) -> List<Span> {
  claim every at, flag in flags { flag == covers(result, at) }
  claim every span in result { span.last < flags.size }
  claim every span in result { span.first == 0 or not flags[span.first - 1] }

  var spans = List<Span>()
  for at, flag in flags {
    if not flag { continue }
    if spans.last() is some(open) and open.last + 1 == at {
      spans[spans.size - 1] = Span { first: open.first, last: at }
    } else {
      spans.push(Span { first: at, last: at })
    }
  }

  spans
}

// Joins neighbors that have at most `gap` positions between them. The spans are in order.
pub fn joined(spans: [Span], gap: Int) -> List<Span> {
  claim every span in spans { is_within(span, result) }
  claim every span in result { covers(spans, span.first) and covers(spans, span.last) }

  var merged = List<Span>()
  for span in spans {
    if merged.last() is some(open) and span.first - open.last - 1 <= gap {
      merged[merged.size - 1] = Span {
        first: min(open.first, span.first),
        last: max(open.last, span.last),
      }
    } else {
      merged.push(span)
    }
  }

  merged
}

test "spans are as long as they can be, and only close ones are joined" {
  found = of([true, true, false, true, false, false, true])
  expect found.map(span => (span.first, span.last)) == [(0, 1), (3, 3), (6, 6)]
  expect joined(found, 1).map(span => (span.first, span.last)) == [(0, 3), (6, 6)]
  expect joined(found, 0) == found and of([]) == []
}
