// Small generated specimens, and slow, plain answers about their pixels.
import ./axis { Length }
import ./links { Linking }
import ./pixels { Point, Run }
import ./specimen { Image, Outline }

pub type Small = Int where 0 <= it <= 11
pub type Slice = Int where 1 <= it <= 4
type Corner = Int where 0 <= it <= 7
type Offset = Int where 0 <= it <= 4

pub const image = Image { width: 12, height: 12, slices: 4, pixel_um: 1.0, slice_um: 1.0 }

// An outline that's small enough to miss most of the others.
pub data Sketch { slice: Slice, x: Corner, y: Corner, offsets: [(Offset, Offset); 4] }

pub fn Sketch.points(self) -> List<Point> {
  var points = List<Point>()
  for (dx, dy) in @offsets { points.push((@x + dx, @y + dy)) }
  points
}

// It takes at most eight, since more would nearly always merge into one cell.
pub fn outlines_of(sketches: [Sketch]) -> List<Outline> {
  var outlines = List<Outline>()
  for index, sketch in sketches.first_items(8).sorted_by(sketch => sketch.slice) {
    runs = pixels.fill(sketch.slice, sketch.points())
    outlines.push(Outline { id: "o{index}", slice: sketch.slice, runs })
  }

  outlines
}

pub fn rectangle(id: Str, slice: Length, from: Point, to: Point) -> Outline {
  Outline { id, slice, runs: pixels.fill(slice, [from, (to.0, from.1), to, (from.0, to.1)]) }
}

pub fn pixel_set(runs: [Run]) -> Set<(Int, Int)> {
  var set = Set<(Int, Int)>()
  for run in runs {
    for x in run.left..=run.right { _ = set.add((x, run.y)) }
  }

  set
}

pub fn shared_pixels(a: Outline, b: Outline) -> Int {
  pixel_set(a.runs).intersection(pixel_set(b.runs)).size
}

pub fn is_linked(outlines: [Outline], upper: Size, lower: Size, linking: Linking) -> Bool {
  if outlines[lower].slice != outlines[upper].slice + 1 { return false }
  shared = shared_pixels(outlines[upper], outlines[lower])
  if shared == 0 or linking.rulings.get((upper, lower)) == :cut { return false }
  linking.rulings.get((upper, lower)) == :join or [upper, lower].any(index => {
    shared * 100 / pixel_set(outlines[index].runs).size >= linking.min_overlap
  })
}

pub fn is_linked_or_joined(outlines: [Outline], a: Size, b: Size, linking: Linking) -> Bool {
  (upper, lower) = (min(a, b), max(a, b))
  is_linked(outlines, upper, lower, linking) or linking.rulings.get((upper, lower)) == :join
}

// Labels each outline with the first outline of its cell.
pub fn model_labels(outlines: [Outline], linking: Linking = Linking {}) -> List<Int> {
  var labels = List.filled_by(outlines.size, index => Int(index))
  for i in 0..outlines.size {
    for j in i + 1..outlines.size {
      if not is_linked_or_joined(outlines, i, j, linking) { continue }
      (kept, dropped) = (min(labels[i], labels[j]), max(labels[i], labels[j]))
      labels = labels.map(label => if label == dropped { kept } else { label })
    }
  }

  labels
}
