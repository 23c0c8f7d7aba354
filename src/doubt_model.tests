// A slow, plain account of which pairs of outlines need review, from the rules in the README and
// NOTES.md.
import ./link_model { is_linked, model_labels, pixel_set, shared_pixels }
import ./links { Linking }
import ./review { Doubt }
import ./specimen { Outline }

// Returns the indexes of each doubtful pair, with its doubts.
pub fn doubtful_pairs(
  outlines: [Outline],
  linking: Linking,
  min_pixels: Int,
) -> List<(Int, Int, List<Doubt>)> {
  labels = model_labels(outlines, linking)
  var pairs = List<(Int, Int, List<Doubt>)>()
  for i in 0..outlines.size {
    for j in i + 1..outlines.size {
      if linking.rulings.has((i, j)) { continue }
      doubts = doubts_about(i, j, outlines, linking, min_pixels, labels[i] != labels[j])
      if not doubts.is_empty() { pairs.push((i, j, doubts)) }
    }
  }

  pairs
}

fn doubts_about(
  i: Size,
  j: Size,
  all: [Outline],
  linking: Linking,
  min_pixels: Int,
  are_two_cells: Bool,
) -> List<Doubt> {
  upper = all[i]
  lower = all[j]
  if lower.slice > upper.slice + 2 or shared_pixels(upper, lower) == 0 { return [] }
  indexes = List.filled_by(all.size, index => index)
  below = indexes.filter(other => is_linked(all, i, other, linking))
  above = indexes.filter(other => is_linked(all, other, j, linking))
  smaller = min(pixel_set(upper.runs).size, pixel_set(lower.runs).size)
  shares_half = shared_pixels(upper, lower) >= smaller.ceil_div(2)
  var doubts = List<Doubt>()
  if is_linked(all, i, j, linking) {
    if below.size >= 2 { doubts.push(:split) }
    if above.size >= 2 { doubts.push(:merge) }
    if not shares_half { doubts.push(:slight) }
  } else if lower.slice == upper.slice {
    if are_two_cells and shares_half { doubts.push(:duplicate) }
  } else if lower.slice == upper.slice + 1 {
    if are_two_cells and (below.is_empty() or above.is_empty()) { doubts.push(:shortfall) }
  } else if are_two_cells {
    if (below + above).all(other => pixel_set(all[other].runs).size < min_pixels) {
      doubts.push(:gap)
    }
  }

  doubts
}
