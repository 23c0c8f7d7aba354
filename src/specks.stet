// Finds the outlines that are too small to be part of a cell.
import ./axis { Length }
import ./pixels
import ./rulings { Rulings }
import ./specimen { Outline }

// The indexes of the outlines that are left out, in the specimen's order.
pub type Specks = Set<Size>

// An outline that a join names is kept however small it is, since no report may contradict a
// ruling.
pub fn find(outlines: [Outline], min_pixels: Length, rulings: Rulings) -> Specks {
  var joined = Set<Size>()
  for pair, ruling in rulings {
    if ruling is :join { joined.extend([pair.0, pair.1]) }
  }

  var specks = Specks()
  for index, outline in outlines {
    if pixels.area(outline.runs) < min_pixels and not joined.has(index) { specks.add(index) }
  }

  specks
}
