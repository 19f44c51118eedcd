// Joins marked positions that are next to each other, as a reply gives them.
import ./rising { is_rising }

// Where some marked positions start, and where they end. The end isn't one of them.
pub type Span = (Size, Size)

// Whether the spans are in order, have gaps between them, and cover just the marked positions.
pub spec fn are_spans_of(spans: [Span], marked: [Size]) -> Bool {
  (every span in spans { span.0 < span.1 })
    and (every i in 1..spans.size { spans[i - 1].1 < spans[i].0 })
    and every at: Size {
      marked.has(at) == any span in spans { span.0 <= at < span.1 }
    }
}

pub fn of(marked: [Size]) -> List<Span> {
  proved require is_rising(marked) and every at in marked { at < Size.max_items() }
  claim are_spans_of(result, marked)

  var spans = List<Span>()
  for at in marked {
    if edit spans.last() is some((_, end)) and end == at {
      end += 1
    } else {
      spans.push((at, at + 1))
    }
  }

  spans
}
