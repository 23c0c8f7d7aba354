// Turns a traced outline into the pixels that it covers. x grows to the right, and y downward.

// Far beyond any microscope's image, and small enough that a percentage of an area fits in an Int.
pub const max_coordinate = 100_000_000

pub type Coordinate = Int where 0 <= it <= max_coordinate
pub type Point = (Coordinate, Coordinate)

// The pixels from left to right, both included, in one row of one slice.
pub data Run { slice: Coordinate, y: Coordinate, left: Coordinate, right: Coordinate }
  where left <= right

// Where an edge crosses a row. x is the first pixel whose center is at or right of the crossing.
type Crossing { y: Coordinate, x: Coordinate, winding: Int }

// Returns the pixels on and inside the closed line through `points`, as runs that are sorted by row
// and then from the left, and that neither overlap nor touch.
pub fn fill(slice: Coordinate, points: [Point]) -> List<Run> {
  // No traced point is lost.
  claim every point in points { covers(result, point.0, point.1) }

  // The pixels stay in their slice, and in any image that holds the points.
  claim every run in result { run.slice == slice and extends_to(points, run.right, run.y) }

  var runs = List<Run>(), crossings = List<Crossing>()
  for index, from in points {
    invariant every point in points[..index] { covers(runs, point.0, point.1) }
    invariant every run in runs { run.slice == slice and extends_to(points, run.right, run.y) }
    invariant every crossing in crossings { extends_to(points, crossing.x, crossing.y) }

    to = points[(index + 1) % points.size]
    add_edge(edit runs, slice, from, to)
    add_crossings(edit crossings, from, to)
  }

  add_interior(edit runs, slice, crossings)
  runs.sort_by(run => (run.y, run.left))
  joined(runs)
}

pub spec fn covers(runs: [Run], x: Int, y: Int) -> Bool {
  any run in runs { run.y == y and run.left <= x <= run.right }
}

// Whether some point is as far right as x, and some point as far down as y.
pub spec fn extends_to(points: [Point], x: Int, y: Int) -> Bool {
  (any point in points { x <= point.0 }) and (any point in points { y <= point.1 })
}

pub fn area(runs: [Run]) -> Int { runs.sum(run => run.right - run.left + 1) }

// Adds the pixels nearest to a straight line, apart from `to`, where the next edge starts.
fn add_edge(edit runs: List<Run>, slice: Coordinate, from: Point, to: Point) {
  claim (old runs).is_prefix_of(runs) and covers(runs, from.0, from.1)
  claim every i in (old runs).size..runs.size {
    runs[i].slice == slice and runs[i].right <= max(from.0, to.0) and runs[i].y <= max(from.1, to.1)
  }

  steps = max(max((to.0 - from.0).abs(), (to.1 - from.1).abs()), 1)
  for step in 0..steps {
    invariant step == 0 or covers(runs, from.0, from.1)

    x = between(from.0, to.0, step, steps)
    y = between(from.1, to.1, step, steps)
    runs.push(Run { slice, y, left: x, right: x })
  }
}

// Halves always round up, so an edge has the same pixels whichever way it was traced.
fn between(from: Coordinate, to: Coordinate, step: Int, steps: Int) -> Coordinate {
  proved require 0 <= step < steps
  claim result <= max(from, to)
  claim if step == 0 { result == from }

  from + (2 * (to - from) * step + steps).floor_div(2 * steps)
}

// An edge's bottom row is left out, so that a row through a corner is crossed the right number of
// times.
fn add_crossings(edit crossings: List<Crossing>, from: Point, to: Point) {
  claim (old crossings).is_prefix_of(crossings)
  claim every i in (old crossings).size..crossings.size {
    crossings[i].x <= max(from.0, to.0) and crossings[i].y <= max(from.1, to.1)
  }

  (top, bottom, winding) = if from.1 < to.1 { (from, to, 1) } else { (to, from, -1) }
  for y in top.1..bottom.1 {
    x = top.0 + ((bottom.0 - top.0) * (y - top.1)).ceil_div(bottom.1 - top.1)
    crossings.push(Crossing { y, x, winding })
  }
}

// A pixel is inside if the line winds around it at all, so a tracing that overshoots its start and
// goes around twice leaves no hole.
fn add_interior(edit runs: List<Run>, slice: Coordinate, take crossings: List<Crossing>) {
  claim (old runs).is_prefix_of(runs)
  claim every i in (old runs).size..runs.size {
    runs[i].slice == slice
      and any crossing in old crossings { runs[i].right < crossing.x and runs[i].y == crossing.y }
  }

  crossings.sort_by(crossing => (crossing.y, crossing.x))
  var winding = 0, left = 0
  for crossing in crossings {
    if winding != 0 and left < crossing.x {
      runs.push(Run { slice, y: crossing.y, left, right: crossing.x - 1 })
    }

    winding += crossing.winding
    left = crossing.x
  }
}

spec fn Run.contains(self, part: Run) -> Bool {
  @y == part.y and @left <= part.left and part.right <= @right
}

fn joined(sorted: [Run]) -> List<Run> {
  proved require every i in 1..sorted.size {
    sorted[i - 1].y != sorted[i].y or sorted[i - 1].left <= sorted[i].left
  }

  claim every part in sorted {
    any whole in result { whole.contains(part) }
  }

  claim every run in result {
    any part in sorted { run.slice == part.slice }
      and any part in sorted { run.y == part.y and run.right == part.right }
  }

  var runs = List<Run>()
  for index, run in sorted {
    invariant if runs.last() is some(last) {
      index > 0 and last.y == sorted[index - 1].y and last.left <= sorted[index - 1].left
    }

    if runs.last() is some(last) and last.y == run.y and run.left <= last.right + 1 {
      runs[runs.size - 1] = Run { ..last, right: max(last.right, run.right) }
    } else {
      runs.push(run)
    }
  }

  runs
}
