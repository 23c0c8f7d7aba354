import ./axis { Length }
import ./crowds { Crowd }
import ./doubt_model { doubtful_pairs }
import ./link_model { shared_pixels }
import ./links { Linking, Percent }
import ./pipeline { cells_of, overlaps_of }
import ./pixels { Coordinate }
import ./rulings { Ruling }
import ./sketches { Sketch, outlines_of, rectangle }

fn find(
  outlines: [Outline],
  linking: Linking = Linking {},
  min_pixels: MinArea = 1,
) -> List<Ambiguity> {
  overlaps = overlaps_of(outlines, linking)
  cells = cells_of(outlines, linking)
  ambiguities(Evidence { outlines, overlaps, cells, rulings: linking.rulings, min_pixels })
}

fn listed(outlines: [Outline], linking: Linking = Linking {}, min_pixels: MinArea = 1) -> Text {
  find(outlines, linking, min_pixels)
    .map(found => {
      pair = outlines[found.overlap.upper].id + outlines[found.overlap.lower].id
      "{pair} {found.doubts.map(doubt => doubt.name).join("+")}"
    })
    .join(", ")
}

fn bar(id: Str, slice: Length, left: Coordinate, right: Coordinate) -> Outline {
  rectangle(id, slice, (left, 0), (right, 0))
}

test "a plain stack of outlines needs no review" {
  expect listed([bar("a", 1, 2, 3), bar("b", 2, 0, 9), bar("c", 3, 1, 8)]) == ""
}

test "every link of a branch is listed" {
  expect listed([bar("a", 1, 0, 9), bar("b", 2, 0, 3), bar("c", 2, 9, 12)])
    == "ab split, ac split+slight"
  expect listed([bar("a", 1, 0, 3), bar("b", 1, 6, 9), bar("c", 2, 0, 9)]) == "ac merge, bc merge"
}

test "half of the smaller outline is enough" {
  expect listed([bar("a", 1, 0, 9), bar("b", 2, 8, 11)]) == ""
  expect listed([bar("a", 1, 0, 9), bar("b", 2, 8, 12)]) == "ab slight"
}

test "a missing slice is listed where one cell ends and another begins" {
  expect listed([bar("a", 1, 0, 3), bar("b", 3, 3, 9)]) == "ab gap"
  expect listed([bar("a", 1, 0, 3), bar("b", 4, 0, 3)]) == ""
  expect listed([bar("a", 1, 0, 3), bar("b", 2, 0, 1), bar("c", 3, 3, 9)]) == ""
  expect listed([bar("a", 1, 0, 3), bar("b", 2, 8, 9), bar("c", 3, 3, 9)]) == ""
}

test "a link to an outline under N pixels doesn't hide a missing slice" {
  middle = each(bar("b", 2, 0, 1), bar("b", 2, 8, 9))
  expect listed([bar("a", 1, 0, 3), middle, bar("c", 3, 3, 9)], min_pixels: 3) == "ac gap"
  expect listed([bar("a", 1, 0, 3), middle, bar("c", 3, 3, 9)], min_pixels: 2) == ""
}

test "a small outline's link to a large one does count" {
  expect listed([bar("a", 1, 2, 3), bar("b", 2, 0, 2), bar("c", 3, 3, 9)], min_pixels: 3) == ""
  expect listed([bar("a", 1, 0, 3), bar("b", 2, 4, 9), bar("c", 3, 3, 4)], min_pixels: 3) == ""
}

test "a second tracing is listed, but a shared border isn't" {
  expect listed([bar("a", 1, 0, 3), bar("b", 1, 2, 5)]) == "ab duplicate"
  expect listed([bar("a", 1, 0, 3), bar("b", 1, 3, 6)]) == ""
}

test "outlines that are already one cell get no warning of a missing slice or a second tracing" {
  expect listed([bar("a", 1, 0, 3), bar("b", 1, 0, 3), bar("c", 2, 0, 3)]) == "ac merge, bc merge"

  // b ends and e begins two slices below it, but the others join them around the side.
  top = [bar("a", 1, 0, 9), bar("b", 2, 0, 3), bar("c", 2, 6, 9), bar("d", 3, 6, 9)]
  bottom = [bar("e", 4, 0, 3), bar("f", 4, 6, 9), bar("g", 5, 0, 9)]
  expect listed(top + bottom[..]) == "ab split, ac split, eg merge, fg merge"
  expect listed(top + bottom[..2]) == "ab split, ac split, be gap"
}

test "an overlap that falls short is no arm of a branch, and no slight link" {
  fork = [bar("a", 1, 0, 9), bar("b", 2, 0, 3), bar("c", 2, 9, 12)]
  expect listed(fork, Linking { min_overlap: 25 }) == "ab split, ac split+slight"
  expect listed(fork, Linking { min_overlap: 26 }) == "ac shortfall"
}

test "too little overlap is listed unless both of its ends have other links" {
  half = Linking { min_overlap: 50 }
  expect listed([bar("a", 1, 0, 3), bar("b", 2, 3, 6)], half) == "ab shortfall"
  expect listed([bar("a", 1, 0, 3), bar("b", 2, 3, 6), bar("c", 2, 0, 1)], half) == "ab shortfall"
  expect listed([bar("a", 1, 0, 3), bar("b", 1, 5, 6), bar("c", 2, 3, 6)], half) == "ac shortfall"

  above = [bar("a", 1, 0, 3), bar("b", 1, 5, 6)]
  expect listed(above + [bar("c", 2, 0, 1), bar("d", 2, 3, 6)], half) == ""
}

fn ruled(upper: Size, lower: Size, ruling: Ruling, min_overlap: Percent = 0) -> Linking {
  Linking { min_overlap, rulings: Map.of_pairs([((upper, lower), ruling)]) }
}

test "a pair with a ruling is never listed" {
  pair = [bar("a", 1, 0, 3), each(bar("b", 1, 0, 3), bar("b", 2, 3, 9), bar("b", 3, 0, 3))]
  min_overlap = each(0, 50)
  expect listed(pair, Linking { min_overlap }) != ""
  expect listed(pair, ruled(0, 1, each(Ruling.all), min_overlap)) == ""
}

test "cutting one arm of a fork clears the other, and joining it doesn't" {
  fork = [bar("a", 1, 0, 9), bar("b", 2, 0, 3), bar("c", 2, 9, 12)]
  expect listed(fork, ruled(0, 2, :cut)) == ""
  expect listed(fork, ruled(0, 2, :join, each(0, 50))) == "ab split"
}

test "a join that isn't a link makes no branch, and leaves its ends loose" {
  expect listed([bar("a", 1, 0, 3), bar("b", 2, 0, 3), bar("c", 2, 8, 9)], ruled(0, 2, :join)) == ""
  expect listed([bar("a", 1, 0, 9), bar("b", 3, 0, 3), bar("c", 3, 8, 9)], ruled(0, 1, :join))
    == "ac gap"
}

fn check_doubts(outlines: [Outline], linking: Linking = Linking {}, min_pixels: MinArea = 1) {
  expect find(outlines, linking, min_pixels)
      .map(found => (Int(found.overlap.upper), Int(found.overlap.lower), found.doubts))
    == doubtful_pairs(outlines, linking, min_pixels)
}

test "every pair has just the doubts that the model gives it" (sketches: List<Sketch>) {
  check_doubts(outlines_of(sketches))
}

test "a crowd's doubts match the model too" (seed: Int) { check_doubts(Crowd(seed).outlines()) }

test "doubts match the model, whatever overlap is needed" (seed: Int, min_overlap: Percent) {
  check_doubts(Crowd(seed).outlines(), Linking { min_overlap })
}

test "doubts match the model, whatever the rulings" (seed: Int) {
  crowd = Crowd(seed)
  check_doubts(crowd.outlines(), crowd.linking(seed))
}

test "crowds raise every doubt" {
  var raised = Set<Doubt>()
  for seed in 0..5 {
    raised.extend(find(Crowd(seed).outlines()).flat_map(found => found.doubts))
  }

  expect raised == Set.of(Doubt.all.filter(doubt => doubt != :shortfall))
  expect find(Crowd(0).outlines(), Linking { min_overlap: 50 })
    .any(found => found.doubts.has(:shortfall))
}

test "a link goes unlisted exactly when it's one to one, and shares half" (sketches: List<Sketch>) {
  outlines = outlines_of(sketches)
  found = find(outlines)
  for i, upper in outlines {
    below =
      outlines.filter(other => other.slice == upper.slice + 1 and shared_pixels(upper, other) > 0)
    for j, lower in outlines {
      if not below.has(lower) { continue }
      above =
        outlines.count(other => other.slice == upper.slice and shared_pixels(other, lower) > 0)
      smaller = min(shared_pixels(upper, upper), shared_pixels(lower, lower))
      is_clear = below.size == 1 and above == 1 and 2 * shared_pixels(upper, lower) >= smaller
      expect found.count(one => one.overlap.upper == i and one.overlap.lower == j)
        == Int(not is_clear)
    }
  }
}
