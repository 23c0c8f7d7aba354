// Makes overlaps and cells from outlines by the real code, as `Census.new` does, for the tests of
// each later step.
import ./grouping { Cell }
import ./links { Linking, Overlap }
import ./review
import ./specimen { Outline }

pub fn overlaps_of(outlines: [Outline], linking: Linking = Linking {}) -> List<Overlap> {
  links.overlaps(outlines, review.reach, linking)
}

// The cuts aren't checked, and no specks are left out.
pub fn cells_of(outlines: [Outline], linking: Linking = Linking {}) -> List<Cell> {
  grouping.cells(outlines, overlaps_of(outlines, linking), linking.rulings)
}
