// Turns a traced outline into the pixels that it covers. x grows to the right, and y downward.

// Far beyond any microscope's image, and small enough that a percentage of an area fits in an Int.
pub const max_coordinate = 100_000_000

pub type Coordinate = Int where 0 <= it <= max_coordinate
pub type Point = (Coordinate, Coordinate)

// The area, in pixels, that an outline needs in order not to be small. It's set by --min-pixels.
pub type MinArea = Int where 1 <= it <= 100_000_000

// The pixels from left to right, both included, in one row of one slice.
pub data Run { slice: Coordinate, y: Coordinate, left: Coordinate, right: Coordinate }
  where left <= right

// A straight part of the line. `winding` is 1 if it was traced downward, and otherwise -1.
type Edge { top: Point, bottom: Point, winding: Int } where top.1 <= bottom.1

// Where an edge crosses a row. x is the first pixel whose center is at or right of the crossing.
type Crossing { x: Coordinate, winding: Int }

// Returns the pixels on and inside the closed line through `points`, as runs that are sorted by row
// and then from the left, and that neither overlap nor touch.
pub fn fill(slice: Coordinate, points: [Point]) -> List<Run> {
  // No traced point is lost.
  claim every point in points { covers(result, point.0, point.1) }

  // The pixels stay in their slice, and in any image that holds the points.
  claim every run in result { run.slice == slice and extends_to(points, run.right, run.y) }

  // It finishes one row at a time, so that a long line takes no more memory than a short one.
  edges = edges_of(points).sorted_by(edge => edge.top.1)
  rows = points.map(point => point.1)
  (some(top), some(bottom)) = (rows.min(), rows.max()) else return []
  var runs = List<Run>(), in_row = List<Edge>(), start = 0
  for y in top..bottom + 1 {
    invariant start <= edges.size and every i, edge in edges { (i < start) == (edge.top.1 < y) }
    invariant every edge in in_row { edges.has(edge) and edge.reaches(y) }
    invariant every edge in edges {
      if edge.top.1 < y <= edge.bottom.1 { in_row.has(edge) }
    }

    invariant every point in points {
      if point.1 < y { covers(runs, point.0, point.1) }
    }

    end = edges.partition_point(edge => edge.top.1 <= y)
    in_row.extend(edges[start..end])
    row = fill_row(slice, y, in_row)
    prove every point in points {
      if point.1 == y { covers(row, point.0, y) }
    } by {
      prove any edge in edges { edge.ends_at(point) }
    }

    runs.extend(row)
    in_row.retain(edge => edge.bottom.1 > y)
    start = end
  }

  runs
}

pub spec fn covers(runs: [Run], x: Int, y: Int) -> Bool {
  any run in runs { run.y == y and run.left <= x <= run.right }
}

// Whether some point is as far right as x, and some point as far down as y.
pub spec fn extends_to(points: [Point], x: Int, y: Int) -> Bool {
  (any point in points { x <= point.0 }) and (any point in points { y <= point.1 })
}

pub fn area(runs: [Run]) -> Int { runs.sum(run => run.right - run.left + 1) }

spec fn Edge.reaches(self, y: Int) -> Bool { @top.1 <= y <= @bottom.1 }

spec fn Edge.ends_at(self, point: Point) -> Bool { @top == point or @bottom == point }

spec fn Edge.right(self) -> Int { max(@top.0, @bottom.0) }

fn edges_of(points: [Point]) -> List<Edge> {
  claim every edge in result { points.has(edge.top) and points.has(edge.bottom) }
  claim every point in points {
    any edge in result { edge.ends_at(point) }
  }

  var edges = List<Edge>()
  for index, from in points {
    to = points[(index + 1) % points.size]
    (top, bottom, winding) = if from.1 < to.1 { (from, to, 1) } else { (to, from, -1) }
    edges.push(Edge { top, bottom, winding })
  }

  edges
}

fn fill_row(slice: Coordinate, y: Coordinate, edges: [Edge]) -> List<Run> {
  proved require every edge in edges { edge.reaches(y) }
  claim every edge in edges {
    (if edge.top.1 == y { covers(result, edge.top.0, y) })
      and if edge.bottom.1 == y { covers(result, edge.bottom.0, y) }
  }

  claim every run in result {
    run.slice == slice and run.y == y and any edge in edges { run.right <= edge.right() }
  }

  var runs = edges.map(edge => edge.run_in_row(slice, y))
  add_interior(edit runs, slice, y, edges.filter_map(edge => edge.crossing(y)))
  runs.sort_by(run => run.left)
  joined(runs)
}

// Returns the row's pixels that are nearest to the edge. A steep edge has one pixel in each row,
// and a shallow one has one in each column. Halves always round right or down, so an edge has the
// same pixels whichever way it was traced.
fn Edge.run_in_row(self, slice: Coordinate, y: Coordinate) -> Run {
  proved require @reaches(y)
  claim result.slice == slice and result.y == y and result.right <= @right()
  claim if y == @top.1 { result.left <= @top.0 <= result.right }
  claim if y == @bottom.1 { result.left <= @bottom.0 <= result.right }

  across = @bottom.0 - @top.0
  width = across.abs()
  height = @bottom.1 - @top.1
  row = y - @top.1
  if width < height {
    x = @top.0 + (2 * across * row + height).floor_div(2 * height)
    return Run { slice, y, left: x, right: x }
  }

  // These count columns from the edge's top end.
  first = if row == 0 { 0 } else { columns_above(row, width, height) }
  last = if row == height { width } else { columns_above(row + 1, width, height) - 1 }
  if across < 0 {
    return Run { slice, y, left: @top.0 - last, right: @top.0 - first }
  }

  Run { slice, y, left: @top.0 + first, right: @top.0 + last }
}

// How many of a shallow edge's pixels are above one of its rows, which count from 0.
fn columns_above(row: Int, width: Int, height: Int) -> Int {
  ((2 * row - 1) * width).ceil_div(2 * height)
}

// An edge's bottom row is left out, so that a row through a corner is crossed the right number of
// times.
fn Edge.crossing(self, y: Coordinate) -> Crossing? {
  proved require @reaches(y)
  claim if result is some(crossing) { crossing.x <= @right() }

  if y == @bottom.1 { return none }
  x = @top.0 + ((@bottom.0 - @top.0) * (y - @top.1)).ceil_div(@bottom.1 - @top.1)
  Crossing { x, winding: @winding }
}

// A pixel is inside if the line winds around it at all, so a tracing that overshoots its start and
// goes around twice leaves no hole.
fn add_interior(
  edit runs: List<Run>,
  slice: Coordinate,
  y: Coordinate,
  take crossings: List<Crossing>,
) {
  claim (old runs).is_prefix_of(runs)
  claim every i in (old runs).size..runs.size {
    runs[i].slice == slice
      and runs[i].y == y
      and any crossing in old crossings { runs[i].right < crossing.x }
  }

  crossings.sort_by(crossing => crossing.x)
  var winding = 0, left = 0
  for crossing in crossings {
    if winding != 0 and left < crossing.x {
      runs.push(Run { slice, y, left, right: crossing.x - 1 })
    }

    winding += crossing.winding
    left = crossing.x
  }
}

spec fn Run.contains(self, part: Run) -> Bool {
  @y == part.y and @left <= part.left and part.right <= @right
}

fn joined(sorted: [Run]) -> List<Run> {
  proved require every i in 1..sorted.size {
    sorted[i - 1].y != sorted[i].y or sorted[i - 1].left <= sorted[i].left
  }

  claim every part in sorted {
    any whole in result { whole.contains(part) }
  }

  claim every run in result {
    any part in sorted { run.slice == part.slice }
      and any part in sorted { run.y == part.y and run.right == part.right }
  }

  var runs = List<Run>()
  for index, run in sorted {
    invariant if runs.last() is some(last) {
      index > 0 and last.y == sorted[index - 1].y and last.left <= sorted[index - 1].left
    }

    if runs.last() is some(last) and last.y == run.y and run.left <= last.right + 1 {
      runs[runs.size - 1] = Run { ..last, right: max(last.right, run.right) }
    } else {
      runs.push(run)
    }
  }

  runs
}
