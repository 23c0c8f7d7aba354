import random
import tasks
import ./crowds { Crowd }
import ./decision_model { is_inside, is_on_line, pixels_of }
import ./frame { Span }
import ./layout { Layout, Spacing }
import ./pipeline { cells_of }
import ./pixels { fill }
import ./sketches { Sketch, image, outlines_of }
import ./specimen { Outline }

// The reasons that are given by one frame, from (4, 4) to (7, 7), in slices 2 and 3.
fn reasons(cell: [Run]) -> Text {
  middle = Spacing { range: Span { first: 4, last: 7 } }
  depth = Spacing { range: Span { first: 2, last: 3 } }
  grid = Layout { across: middle, down: middle, depth }.grid(image)
  borderline(grid, image, cell).map(decision => decision.verdict.reason()).join(" | ")
}

test "a cell that's well inside, or wholly outside, isn't borderline" {
  expect reasons(fill(2, [(4, 5), (6, 7)])) == ""
  expect reasons(fill(2, [(8, 5), (9, 7)])) == ""
}

test "a counted cell says how it came close" {
  expect reasons(fill(2, [(5, 4)])) == "reaches the accepting top edge"
  expect reasons(fill(2, [(7, 5), (11, 5)]))
    == "reaches the accepting right edge; may be cut off by the image's edge"
  expect reasons(fill(3, [(5, 5)]) + fill(4, [(5, 5), (1, 5)]))
    == "first appears here, and goes on below these slices"
}

test "a rejected cell says where it touched the line" {
  touches = "touches the forbidden line's"
  expect reasons(fill(2, [(3, 5), (5, 5)])) == "{touches} left edge at (3, 5) in slice 2"
  expect reasons(fill(3, [(5, 6), (5, 8)])) == "{touches} bottom edge at (5, 8) in slice 3"
  expect reasons(fill(2, [(4, 7), (2, 9)])) == "{touches} bottom edge at (3, 8) in slice 2"
  expect reasons(fill(2, [(5, 4), (2, 1)])) == "{touches} upward extension at (3, 2) in slice 2"
  expect reasons(fill(2, [(7, 7), (9, 9), (7, 11), (9, 9)]))
    == "{touches} downward extension at (7, 11) in slice 2"
}

test "a cell is rejected if it began higher up, or if a separate lobe is across the line" {
  expect reasons(fill(1, [(5, 5)]) + fill(2, [(5, 5)]))
    == "first appears in slice 1, above these slices"
  expect reasons(fill(3, [(5, 5)]) + fill(3, [(1, 5)]) + fill(4, [(1, 5), (5, 5)]))
    == "has a lobe beyond the forbidden line, at (1, 5) in slice 3"
}

type Side = Int where 1 <= it <= 6
type Gap = Int where 0 <= it <= 2

fn check_verdict(volume: Volume, cell: [Pixel], verdict: Verdict?) {
  match verdict {
    none => expect cell.all(p => is_inside(volume, p)) or not cell.any(p => is_inside(volume, p))
    some(:counted(_)) => expect not cell.any(pixel => is_on_line(volume, pixel))
    some(:rejected(:touches(_, pixel))) => expect cell.has(pixel) and is_on_line(volume, pixel)
    some(:rejected(:appears_earlier(slice))) => {
      expect slice == cell[0].slice and slice < volume.slices.first
    }
    some(:rejected(:lobe_beyond(pixel))) => {
      expect cell.has(pixel) and not cell.any(other => is_on_line(volume, other))
      expect cell.any(other => other.slice > volume.slices.last)
    }
  }
}

test "every volume gives just the decision and the reason that the model does" (
  sketches: List<Sketch>,
  width: Side,
  height: Side,
  depth: Side,
  gap: Gap,
) {
  grid = Layout {
    across: Spacing { size: width, step: width + gap },
    down: Spacing { size: height, step: height + gap },
    depth: Spacing { size: depth },
  }.grid(image)

  check_decisions(grid, image, outlines_of(sketches))
}

test "a crowd's decisions match the model too" (seed: Int) {
  crowd = Crowd(seed)
  check_decisions(crowd.layout.grid(crowds.image), crowds.image, crowd.outlines())
}

test "crowds give every kind of reason" {
  var given = ""
  for seed in 0..40 {
    crowd = Crowd(seed)
    grid = crowd.layout.grid(crowds.image)
    for cell in cells_of(crowd.outlines()) {
      for decision in borderline(grid, crowds.image, cell.runs) {
        given.add(decision.verdict.reason())
      }
    }
  }

  expect Closeness.all.all(way => given.contains(way.text))
  expect LinePart.all.all(part => given.contains(part.text))
  expect given.contains("above these slices") and given.contains("has a lobe")
}

// An outline that touches the line nearly always does so at many pixels, which hides a missed one.
test "scattered pixels' decisions match the model too" (seed: Int) {
  var rng = random.new(seed), cell = List<Run>()
  for _ in 0..rng.between(1, 8) {
    cell.append(fill(1, [(rng.between(0, 11), rng.between(0, 11))]))
  }

  cell.append(sketches.rectangle("joining", 2, (0, 0), (11, 11)).runs)
  across = Spacing { size: rng.between(1, 6) }
  down = Spacing { size: rng.between(1, 6) }
  check_cell(Layout { across, down, depth: Spacing { size: 1 } }.grid(image), image, cell)
}

fn check_decisions(grid: Grid, bounds: Image, outlines: [Outline]) {
  for cell in cells_of(outlines) { check_cell(grid, bounds, cell.runs) }
}

fn check_cell(grid: Grid, bounds: Image, cell: [Run]) {
  found = borderline(grid, bounds, cell)
  var expected = List<(Place, Text, Text)>()
  all = pixels_of(cell)
  for layer in 0..grid.layers.spans.size {
    for row in 0..grid.rows.spans.size {
      for column in 0..grid.columns.spans.size {
        place = Place { layer, row, column }
        verdict = found.first_where(decision => decision.place == place)?.verdict
        check_verdict(grid.volume(place), all, verdict)
        (outcome, reason) = decision_model.decision(grid.volume(place), bounds, all) else continue
        expected.push((place, outcome, reason))
      }
    }
  }

  expect expected == found.map(decision => {
    outcome: Text = if decision.verdict is :counted(_) { "counted" } else { "rejected" }
    (decision.place, outcome, decision.verdict.reason())
  })
}

// Tests measure CPU time in steps, so the limit is the same on any machine.
fn borderline_within(cpu: Duration, grid: Grid, bounds: Image, cell: [Run]) -> List<Decision> {
  tasks.isolated(limits: tasks.Limits { cpu: :total(cpu) }, () => borderline(grid, bounds, cell))
}

test "a cell that runs down a whole slide is decided in time" {
  slide = Image { ..image, height: 100_000 }
  grid = Layout { across: Spacing {}, down: Spacing { size: 10 }, depth: Spacing {} }.grid(slide)
  expect borderline_within(1s, grid, slide, fill(2, [(5, 0), (5, 99_999)])).size == 10_000
}

test "so is one whose lobe is beyond every frame's line" {
  slide = Image { ..image, height: 100_000 }
  across = Spacing { range: Span { first: 4, last: 7 } }
  grid = Layout { across, down: Spacing { size: 10 }, depth: Spacing {} }.grid(slide)
  var cell = List<Run>()
  for y in 0..100_000 by 10 { cell.append(fill(2, [(5, y + 5)])) }
  cell.append(fill(2, [(1, 0), (1, 99_999)]))
  expect borderline_within(1s, grid, slide, cell)
      .count(decision => decision.verdict is :rejected(:lobe_beyond(_)))
    == 10_000
}

// A straight line from the top of the image to its bottom.
data Strand { slice: sketches.Slice, top_x: sketches.Small, bottom_x: sketches.Small }

test "the time for a cell's decisions goes by its size, whatever its shape" (
  strands: [Strand; 3],
  width: Side,
  height: Side,
  depth: Side,
) {
  tall = Image { ..image, height: 3000 }
  grid = Layout {
    across: Spacing { size: width },
    down: Spacing { size: height },
    depth: Spacing { size: depth },
  }.grid(tall)

  cell = strands
    .sorted_by(strand => strand.slice)
    .flat_map(strand => fill(strand.slice, [(strand.top_x, 0), (strand.bottom_x, tall.height - 1)]))

  // Each row of frames meets the cell, and just one volume counts it.
  found = borderline_within(10us * cell.size, grid, tall, cell)
  expect found.size >= grid.rows.spans.size
  expect found.count(decision => decision.verdict is :counted(_)) == 1
}
