import ./links { Linking }
import ./pipeline { cells_of }
import ./sketches { rectangle }

fn specks_of(outlines: [Outline], min_pixels: MinArea, rulings: Rulings = Rulings()) -> List<Size> {
  cells = cells_of(outlines, Linking { rulings })
  find(outlines, cells, min_pixels, rulings).keys()
}

// These cover 5, 6, 1 and 4 pixels, and none is linked to another.
fn specks_under(min_pixels: MinArea, rulings: Rulings = Rulings()) -> List<Size> {
  outlines = [
    Outline { id: "slant", slice: 1, runs: pixels.fill(1, [(0, 0), (4, 4)]) },
    rectangle("six", 3, (0, 0), (2, 1)),
    rectangle("dot", 5, (0, 0), (0, 0)),
    rectangle("four", 7, (0, 0), (1, 1)),
  ]

  specks_of(outlines, min_pixels, rulings)
}

test "a speck covers fewer than N pixels, so an outline with exactly N isn't one" {
  expect specks_under(1) == []
  expect specks_under(5) == [2, 3]
  expect specks_under(6) == [0, 2, 3]
  expect specks_under(7) == [0, 1, 2, 3]
}

test "a join keeps a small outline, and a cut doesn't" {
  expect specks_under(6, Map.of_pairs([((1, 2), :join)])) == [0, 3]
  expect specks_under(6, Map.of_pairs([((0, 3), :join)])) == [2]
  expect specks_under(6, Map.of_pairs([((0, 3), :cut)])) == [0, 2, 3]
}

test "one large outline keeps all of its cell, and specks stay in the specimen's order" {
  var outlines = List<Outline>()
  for slice in 1..=3 {
    for x in [0, 10, 20] { outlines.push(rectangle("at{x}", slice, (x, 0), (x, 0))) }
  }

  outlines.push(rectangle("base", 4, (10, 0), (11, 0)))
  expect specks_of(outlines, 2) == [0, 2, 3, 5, 6, 8]
}

test "the largest N leaves out all that's under it" {
  outlines = [rectangle("a", 1, (0, 0), (9999, 9999)), rectangle("b", 1, (1, 0), (99_999_999, 0))]
  expect specks_of(outlines, 100_000_000) == [1]
}
