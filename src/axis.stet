// Where the frames lie along one direction: across, down or in depth.
import ./frame { Span }
import ./pixels { Coordinate, max_coordinate }

pub type Length = Int where 1 <= it <= max_coordinate

pub type Axis { pub readonly spans: List<Span> }
  // The spans are in order, and don't overlap.
  claim every j in 0..@spans.size {
    every i in 0..j { @spans[i].last < @spans[j].first }
  }

// Starts a span at every `step` along `extent`, and cuts the last one short at its end.
pub fn Axis.new(extent: Span, size: Length, step: Length) -> Axis {
  require size <= step

  claim result.is_spaced(extent, size, step)
  claim every span in result.spans { extent.first <= span.first and span.last <= extent.last }
  claim if size == step { result.covers(extent.first, extent.last) }

  var spans = List<Span>(), first: Int = extent.first
  while first <= extent.last {
    // Each span so far has moved `first` on by one step.
    invariant first == extent.first + spans.size * step
    invariant if size == step { is_covered(spans, extent.first, min(first - 1, extent.last)) }

    spans.push(Span { first, last: min(first + size - 1, extent.last) })
    first += step
  }

  Axis { spans }
}

// Whether a span starts at every `step` along `extent`, and has `size` positions or all that
// remain.
pub spec fn Axis.is_spaced(self, extent: Span, size: Int, step: Int) -> Bool {
  extent.first + @spans.size * step > extent.last and every i, span in @spans {
    span.first == extent.first + i * step and span.last == min(span.first + size - 1, extent.last)
  }
}

spec fn is_covered(spans: [Span], first: Int, last: Int) -> Bool {
  every at in first..=last {
    any span in spans { span.first <= at <= span.last }
  }
}

// Whether every position from `first` to `last` is in some span.
pub spec fn Axis.covers(self, first: Int, last: Int) -> Bool { is_covered(@spans, first, last) }

// Returns the indexes `start..end` of the spans that have any position from `first` to `last`.
pub fn Axis.overlapping(self, first: Int, last: Int) -> (Size, Size) {
  claim result.0 <= @spans.size and result.1 <= @spans.size
  claim every i, span in @spans {
    (result.0 <= i) == (span.last >= first) and (i < result.1) == (span.first <= last)
  }

  (
    @spans.partition_point(span => span.last < first),
    @spans.partition_point(span => span.first <= last),
  )
}

// Returns the index of the first span that has any position from `first` to `last`.
pub fn Axis.find(self, first: Coordinate, last: Coordinate) -> Size? {
  require first <= last

  claim if result is some(found) {
    found < @spans.size and @spans[found].first <= last and @spans[found].last >= first
  }

  claim every i, span in @spans {
    if span.first <= last and span.last >= first { result is some(found) and found <= i }
  }

  (start, end) = @overlapping(first, last)
  if start < end { start } else { none }
}

test "spans leave gaps, and stop at the end of the extent" {
  axis = Axis(Span { first: 2, last: 13 }, 3, 5)
  expect axis.spans.map(span => (span.first, span.last)) == [(2, 4), (7, 9), (12, 13)]
  expect axis.overlapping(4, 7) == (0, 2)
  expect axis.find(5, 7) == 1
  expect axis.find(5, 6) is none
  expect axis.find(14, 14) is none
}
