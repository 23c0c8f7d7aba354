// Small generated specimens, and rectangles for those that are written by hand.
import ./axis { Length }
import ./pixels { Point }
import ./specimen { Image, Outline }

// A pixel's column or row in `image`.
pub type Small = Int where 0 <= it <= 11

pub type Slice = Int where 1 <= it <= 4
type Corner = Int where 0 <= it <= 7
type Offset = Int where 0 <= it <= 4

pub const image = Image { width: 12, height: 12, slices: 4, pixel_um: 1.0, slice_um: 1.0 }

// An outline that's small enough to miss most of the others.
pub data Sketch { slice: Slice, x: Corner, y: Corner, offsets: [(Offset, Offset); 4] }

pub fn Sketch.points(self) -> List<Point> {
  var points = List<Point>()
  for (dx, dy) in @offsets { points.push((@x + dx, @y + dy)) }
  points
}

// It takes at most eight, since more would nearly always merge into one cell.
pub fn outlines_of(sketches: [Sketch]) -> List<Outline> {
  var outlines = List<Outline>()
  for index, sketch in sketches.first_items(8).sorted_by(sketch => sketch.slice) {
    runs = pixels.fill(sketch.slice, sketch.points())
    outlines.push(Outline { id: "o{index}", slice: sketch.slice, runs })
  }

  outlines
}

pub fn rectangle(id: Str, slice: Length, from: Point, to: Point) -> Outline {
  Outline { id, slice, runs: pixels.fill(slice, [from, (to.0, from.1), to, (from.0, to.1)]) }
}
