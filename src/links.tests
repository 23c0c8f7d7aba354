import ./crowds { Crowd }
import ./sketches { Sketch, model_labels, outlines_of, rectangle, shared_pixels }

fn groups(outlines: [Outline]) -> List<List<Size>> {
  cells(outlines, overlaps(outlines, 2)).map(cell => cell.outlines)
}

test "one shared pixel links adjacent slices, and lying side by side doesn't" {
  top = rectangle("a", 1, (0, 0), (3, 3))
  expect groups([top, rectangle("b", 2, (3, 3), (5, 5))]) == [[0, 1]]
  expect groups([top, rectangle("b", 2, (4, 0), (5, 5))]) == [[0], [1]]
}

test "outlines in the same slice, or two slices apart, aren't linked" {
  expect groups([rectangle("a", 1, (0, 0), (3, 3)), rectangle("b", each(1, 3), (0, 0), (3, 3))])
    == [[0], [1]]
}

test "two lobes that join further down are one cell" {
  lobes = [rectangle("a", 1, (0, 0), (1, 1)), rectangle("b", 1, (5, 0), (6, 1))]
  expect groups(lobes + [rectangle("c", 2, (0, 0), (6, 1))]) == [[0, 1, 2]]
}

test "overlaps match a comparison of every pair" (sketches: List<Sketch>) {
  check_overlaps(outlines_of(sketches))
}

test "each outline is in the one cell that the model gives it" (sketches: List<Sketch>) {
  check_cells(outlines_of(sketches))
}

test "a crowd's overlaps and cells match the models too" (seed: Int) {
  outlines = Crowd(seed).outlines()
  check_overlaps(outlines)
  check_cells(outlines)
}

fn check_overlaps(outlines: [Outline]) {
  var expected = List<Overlap>()
  for upper in 0..outlines.size {
    for lower in upper + 1..outlines.size {
      slices_apart = outlines[lower].slice - outlines[upper].slice
      if slices_apart > 2 { continue }
      shared = shared_pixels(outlines[upper], outlines[lower])
      if shared > 0 {
        expected.push(Overlap { upper, lower, slices_apart, shared_pixels: shared })
      }
    }
  }

  expect overlaps(outlines, 2) == expected
}

fn check_cells(outlines: [Outline]) {
  labels = model_labels(outlines)
  found = cells(outlines, overlaps(outlines, 2))
  expect found.sum(cell => cell.outlines.size) == outlines.size
  expect found.map(cell => cell.outlines[0]).is_sorted()
  for cell in found {
    expect cell.outlines.all(index => labels[index] == cell.outlines[0])
    expect cell.outlines.size == labels.count(label => label == cell.outlines[0])
    expect cell.runs == cell.outlines.flat_map(index => outlines[index].runs)
  }
}
