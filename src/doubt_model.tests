// A slow, plain account of which pairs of outlines need review, from the rules in the README and
// NOTES.md.
import ./review { Doubt }
import ./sketches { model_labels, pixel_set, shared_pixels }
import ./specimen { Outline }

// Returns the indexes of each doubtful pair, with its doubts.
pub fn doubtful_pairs(outlines: [Outline]) -> List<(Int, Int, List<Doubt>)> {
  labels = model_labels(outlines)
  var pairs = List<(Int, Int, List<Doubt>)>()
  for i in 0..outlines.size {
    for j in i + 1..outlines.size {
      doubts = doubts_about(outlines[i], outlines[j], outlines, labels[i] != labels[j])
      if not doubts.is_empty() { pairs.push((i, j, doubts)) }
    }
  }

  pairs
}

fn is_linked(upper: Outline, lower: Outline) -> Bool {
  lower.slice == upper.slice + 1 and shared_pixels(upper, lower) > 0
}

fn doubts_about(
  upper: Outline,
  lower: Outline,
  all: [Outline],
  are_two_cells: Bool,
) -> List<Doubt> {
  if lower.slice > upper.slice + 2 or shared_pixels(upper, lower) == 0 { return [] }
  below = all.count(other => is_linked(upper, other))
  above = all.count(other => is_linked(other, lower))
  smaller = min(pixel_set(upper.runs).size, pixel_set(lower.runs).size)
  shares_half = shared_pixels(upper, lower) >= smaller.ceil_div(2)
  var doubts = List<Doubt>()
  if is_linked(upper, lower) {
    if below >= 2 { doubts.push(:split) }
    if above >= 2 { doubts.push(:merge) }
    if not shares_half { doubts.push(:slight) }
  } else if lower.slice == upper.slice {
    if are_two_cells and shares_half { doubts.push(:duplicate) }
  } else if are_two_cells and below == 0 and above == 0 {
    doubts.push(:gap)
  }

  doubts
}
