import ./frame { Span }
import ./pixels { Point, fill }
import ./sketches { Small }

type Side = Int where 1 <= it <= 5

const image = Span { first: 0, last: 11 }

fn tiling(width: Side, height: Side) -> Grid {
  Grid {
    columns: Axis(image, width, width),
    rows: Axis(image, height, height),
    layers: Axis(Span { first: 1, last: 4 }, 2, 2),
  }
}

test "the upward extension rejects a hook that stays clear of the frame's own edges" {
  hook = fill(1, [(5, 5), (5, 2), (2, 2), (5, 2)])
  expect tiling(4, 4).home(hook) == Place { layer: 0, row: 0, column: 0 }
}

test "the downward extension rejects a cell that curls around the bottom right corner" {
  curl = fill(1, [(6, 2), (9, 2), (9, 6), (6, 6), (9, 6), (9, 2)])
  expect tiling(4, 4).home(curl) == Place { layer: 0, row: 1, column: 1 }
}

test "the line applies through a volume's own slices, and no deeper" {
  top = fill(2, [(5, 1)])
  expect tiling(4, 4).home(top + fill(1, [(3, 1), (5, 1)])) == Place { layer: 0, row: 0, column: 0 }
  expect tiling(4, 4).home(top + fill(3, [(3, 1), (5, 1)])) == Place { layer: 0, row: 0, column: 1 }
}

// The rule as a microscopist applies it, which looks at the line itself and not at its far side.
fn counts_by_eye(volume: Volume, cell: [Run]) -> Bool {
  (left, right, top, bottom) = (volume.xs.first, volume.xs.last, volume.ys.first, volume.ys.last)
  var is_inside = false
  for run in cell {
    y = run.y
    for x in run.left..=run.right {
      if x == left - 1 and y <= bottom + 1 { return false }
      if y == bottom + 1 and left <= x <= right { return false }
      if x == right and y > bottom { return false }
      if left <= x <= right and top <= y <= bottom { is_inside = true }
    }
  }

  is_inside
}

test "any scribble is counted by the one tile that would count it by eye" (
  start: (Small, Small),
  corners: List<(Small, Small)>,
  width: Side,
  height: Side,
) {
  var points: List<Point> = [(start.0, start.1)]
  for (x, y) in corners { points.push((x, y)) }
  cell = fill(1, points)
  grid = tiling(width, height)
  home = grid.home(cell) else panic("a tiling counts every cell")
  for row in 0..grid.rows.spans.size {
    for column in 0..grid.columns.spans.size {
      place = Place { layer: 0, row, column }
      expect counts_by_eye(grid.volume(place), cell) == (place == home)
    }
  }
}
