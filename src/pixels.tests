import random
import tasks
import ./sketches { Small }

fn picture(points: [Point]) -> Text {
  runs = fill(1, points)
  var rows = List<Text>()
  for run in runs {
    rows.grow_to(run.y + 1, "")
    rows[run.y] = rows[run.y].pad_end(run.left, '.') + "#".repeat(run.right - run.left + 1)
  }

  rows.join(" ")
}

expect picture([(2, 0)]) == "..#"
expect picture([(0, 0), (4, 2)]) == "# .## ...##"
expect picture([(1, 0), (3, 0), (3, 2), (1, 2)]) == ".### .### .###"
expect picture([(2, 0), (4, 2), (2, 4), (0, 2)]) == "..# .### ##### .### ..#"

test "the hollow of a curled outline stays empty" {
  expect picture([(0, 0), (1, 0), (1, 2), (4, 2), (4, 0), (5, 0), (5, 3), (0, 3)])
    == "##..## ##..## ###### ######"
}

test "going around twice leaves no hole" {
  square: List<Point> = [(0, 0), (2, 0), (2, 2), (0, 2)]
  expect picture(square + square) == "### ### ###"
}

test "an outline can lie at the largest coordinates" {
  far = max_coordinate
  expect area(fill(1, [(far - 2, far - 2), (far, far - 2), (far, far), (far - 2, far)])) == 9
}

fn fill_within(memory: Int, points: [Point]) -> List<Run> {
  tasks.isolated(limits: tasks.Limits { memory }, () => fill(1, points))
}

test "a line across the widest image takes no more memory than a short one" {
  expect fill_within(1 << 20, [(0, 0), (max_coordinate, 0)])
    == [Run { slice: 1, y: 0, left: 0, right: max_coordinate }]
}

type Laps = Int where 1 <= it <= 40
type Widening = Int where 1 <= it <= max_coordinate / 11
type Heightening = Int where 1 <= it <= 30

test "memory goes by an outline's points and runs, however long its line is" (
  corners: List<(Small, Small)>,
  laps: Laps,
  wider: Widening,
  taller: Heightening,
) {
  var lap = List<Point>(), points = List<Point>()
  for (x, y) in corners.first_items(6) { lap.push((x * wider, y * taller)) }
  for _ in 0..laps { points.extend(lap) }

  // A row of n edges has at most n runs, and going around again adds none.
  most_runs = lap.size * (11 * taller + 1)
  expect fill_within((1 << 17) + 256 * (points.size + most_runs), points) == fill(1, lap)
}

// Decides about one pixel by cross products, with no rows and no rounding.
fn model_covers(points: [Point], x: Int, y: Int) -> Bool {
  var winding = 0
  for index, (x1, y1) in points {
    (x2, y2) = points[(index + 1) % points.size]
    dx = x2 - x1
    dy = y2 - y1
    cross = dx * (y - y1) - dy * (x - x1)
    if y1 <= y < y2 and cross > 0 { winding += 1 }
    if y2 <= y < y1 and cross < 0 { winding -= 1 }

    // The pixel's distance past the edge, along the shorter axis, is offset / length.
    length = max(dx.abs(), dy.abs())
    offset = if dx.abs() >= dy.abs() { cross * dx.sign() } else { -cross * dy.sign() }
    is_beside = min(x1, x2) <= x <= max(x1, x2) and min(y1, y2) <= y <= max(y1, y2)
    if is_beside and (length == 0 or -length < 2 * offset <= length) { return true }
  }

  winding != 0
}

test "each pixel is covered once if the model covers it, and otherwise never" (
  corners: List<(Small, Small)>,
) {
  var points = List<Point>()
  for (x, y) in corners { points.push((x, y)) }
  runs = fill(1, points)
  expect runs == fill(1, points.reversed())
  for y in 0..13 {
    for x in 0..13 {
      expect runs.count(run => run.y == y and run.left <= x <= run.right)
        == Int(model_covers(points, x, y))
    }
  }
}

test "long edges match the model at the ends of their runs" (seed: Int) {
  var rng = random.new(seed), points = List<Point>()
  (width, height) = (10.pow(rng.between(1, 8)), rng.between(1, 300))
  for _ in 0..rng.between(2, 6) { points.push((rng.between(0, width), rng.between(0, height))) }
  runs = fill(1, points)
  for run in runs {
    for x in [run.left - 1, run.left, run.right, run.right + 1] {
      expect model_covers(points, x, run.y) == (run.left <= x <= run.right)
    }
  }
}
