// A slow, plain account of which outlines are specks, from the rules in the README and NOTES.md.
import ./link_model { model_labels, pixel_set }
import ./links { Linking }
import ./pixels { MinArea }
import ./specimen { Outline }

// Whether each outline is in a cell whose outlines are all small, and have no join.
pub fn speck_marks(outlines: [Outline], linking: Linking, min_pixels: MinArea) -> List<Bool> {
  labels = model_labels(outlines, linking)
  var kept = Set<Int>()
  for index, outline in outlines {
    is_joined = linking.rulings.any(((a, b), ruling) => ruling is :join and [a, b].has(index))
    if is_joined or pixel_set(outline.runs).size >= min_pixels { kept.add(labels[index]) }
  }

  labels.map(label => not kept.has(label))
}
