import ./layout { Layout, Spacing }
import ./link_model { model_labels }
import ./pipeline { cells_of }
import ./sketches { Sketch, image, outlines_of }

type Side = Int where 1 <= it <= 13

test "any tiling counts as many cells as there are" (
  sketches: List<Sketch>,
  width: Side,
  height: Side,
  depth: Side,
) {
  outlines = outlines_of(sketches)
  grid = Layout {
    across: Spacing { size: width },
    down: Spacing { size: height },
    depth: Spacing { size: depth },
  }.grid(image)

  expect tally(grid, cells_of(outlines)).values().sum() == Set.of(model_labels(outlines)).size
}
