// A slow, plain account of which outlines are linked, and which are one cell, from the rules in the
// README and NOTES.md.
import ./links { Linking }
import ./pixels { Run }
import ./specimen { Outline }

pub fn pixel_set(runs: [Run]) -> Set<(Int, Int)> {
  var set = Set<(Int, Int)>()
  for run in runs {
    for x in run.left..=run.right { _ = set.add((x, run.y)) }
  }

  set
}

pub fn shared_pixels(a: Outline, b: Outline) -> Int {
  pixel_set(a.runs).intersection(pixel_set(b.runs)).size
}

pub fn is_linked(outlines: [Outline], upper: Size, lower: Size, linking: Linking) -> Bool {
  if outlines[lower].slice != outlines[upper].slice + 1 { return false }
  shared = shared_pixels(outlines[upper], outlines[lower])
  if shared == 0 or linking.rulings.get((upper, lower)) == :cut { return false }
  linking.rulings.get((upper, lower)) == :join or [upper, lower].any(index => {
    shared * 100 / pixel_set(outlines[index].runs).size >= linking.min_overlap
  })
}

pub fn is_linked_or_joined(outlines: [Outline], a: Size, b: Size, linking: Linking) -> Bool {
  (upper, lower) = (min(a, b), max(a, b))
  is_linked(outlines, upper, lower, linking) or linking.rulings.get((upper, lower)) == :join
}

// Labels each outline with the first outline of its cell.
pub fn model_labels(outlines: [Outline], linking: Linking = Linking {}) -> List<Int> {
  var labels = List.filled_by(outlines.size, index => Int(index))
  for i in 0..outlines.size {
    for j in i + 1..outlines.size {
      if not is_linked_or_joined(outlines, i, j, linking) { continue }
      (kept, dropped) = (min(labels[i], labels[j]), max(labels[i], labels[j]))
      labels = labels.map(label => if label == dropped { kept } else { label })
    }
  }

  labels
}
