// Tests links.stet together with grouping.stet, since a link shows in the cells that it makes.
import ./crowds { Crowd }
import ./link_model { is_linked, model_labels, shared_pixels }
import ./pipeline { cells_of }
import ./sketches { Sketch, outlines_of, rectangle }

fn groups(outlines: [Outline], linking: Linking = Linking {}) -> List<List<Size>> {
  cells_of(outlines, linking).map(cell => cell.outlines)
}

test "one shared pixel links adjacent slices, and lying side by side doesn't" {
  top = rectangle("a", 1, (0, 0), (3, 3))
  expect groups([top, rectangle("b", 2, (3, 3), (5, 5))]) == [[0, 1]]
  expect groups([top, rectangle("b", 2, (4, 0), (5, 5))]) == [[0], [1]]
}

test "outlines in the same slice, or two slices apart, aren't linked" {
  expect groups([rectangle("a", 1, (0, 0), (3, 3)), rectangle("b", each(1, 3), (0, 0), (3, 3))])
    == [[0], [1]]
}

test "two lobes that join further down are one cell" {
  lobes = [rectangle("a", 1, (0, 0), (1, 1)), rectangle("b", 1, (5, 0), (6, 1))]
  expect groups(lobes + [rectangle("c", 2, (0, 0), (6, 1))]) == [[0, 1, 2]]
}

test "a link needs its share of the smaller outline, with no rounding" {
  small = rectangle("a", 1, (0, 0), (2, 0))
  two_thirds = [small, rectangle("b", 2, (1, 0), (9, 9))]
  expect groups(two_thirds, Linking { min_overlap: 66 }) == [[0, 1]]
  expect groups(two_thirds, Linking { min_overlap: 67 }) == [[0], [1]]
  expect groups([small, rectangle("b", 2, (0, 0), (9, 9))], Linking { min_overlap: 100 })
    == [[0, 1]]
}

test "a join makes one cell of any two outlines, and a cut removes a link" {
  top = rectangle("a", 1, (0, 0), (3, 3))
  joined = Linking { min_overlap: 100, rulings: Map.of_pairs([((0, 1), :join)]) }
  expect groups([top, rectangle("b", each(1, 2, 3, 9), (each(3, 5), 0), (9, 9))], joined)
    == [[0, 1]]

  cut = Linking { rulings: Map.of_pairs([((0, 1), :cut)]) }
  expect groups([top, rectangle("b", 2, (0, 0), (3, 3))], cut) == [[0], [1]]
}

test "overlaps match a comparison of every pair" (sketches: List<Sketch>) {
  check_overlaps(outlines_of(sketches))
}

test "each outline is in the one cell that the model gives it" (sketches: List<Sketch>) {
  check_cells(outlines_of(sketches))
}

test "a crowd's overlaps and cells match the models too" (seed: Int) {
  outlines = Crowd(seed).outlines()
  check_overlaps(outlines)
  check_cells(outlines)
}

test "links and cells match the models, whatever overlap is needed" (
  seed: Int,
  min_overlap: Percent,
) {
  outlines = Crowd(seed).outlines()
  check_overlaps(outlines, Linking { min_overlap })
  check_cells(outlines, Linking { min_overlap })
}

test "links and cells match the models, whatever the rulings" (seed: Int) {
  crowd = Crowd(seed)
  linking = crowd.linking(seed)
  check_overlaps(crowd.outlines(), linking)
  check_cells(crowd.outlines(), linking)
}

fn check_overlaps(outlines: [Outline], linking: Linking = Linking {}) {
  var expected = List<Overlap>()
  for upper in 0..outlines.size {
    for lower in upper + 1..outlines.size {
      slices_apart = outlines[lower].slice - outlines[upper].slice
      if slices_apart > 2 { continue }
      shared = shared_pixels(outlines[upper], outlines[lower])
      if shared > 0 {
        is_link = is_linked(outlines, upper, lower, linking)
        expected.push(Overlap { upper, lower, slices_apart, shared_pixels: shared, is_link })
      }
    }
  }

  expect overlaps(outlines, 2, linking) == expected
  expect overlaps(outlines, 1, linking) == expected.filter(overlap => overlap.slices_apart <= 1)
}

fn check_cells(outlines: [Outline], linking: Linking = Linking {}) {
  labels = model_labels(outlines, linking)
  found = cells_of(outlines, linking)
  expect found.sum(cell => cell.outlines.size) == outlines.size
  expect found.map(cell => cell.outlines[0]).is_sorted()
  for cell in found {
    expect cell.outlines.all(index => labels[index] == cell.outlines[0])
    expect cell.outlines.size == labels.count(label => label == cell.outlines[0])
    expect cell.runs == cell.outlines.flat_map(index => outlines[index].runs)
  }
}
