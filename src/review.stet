// Finds the overlaps where linking, or not linking, may have changed the count.
import ./links { Cell, Overlap }
import ./pixels
import ./specimen { Outline }

// How many slices apart two outlines can be and still be compared, which allows for one missed
// slice.
pub const reach = 2

pub table Doubt | text: Str {
  split         | "the first overlaps several outlines below"
  merge         | "the second overlaps several outlines above"
  slight        | "they share less than half of the smaller one"
  gap           | "may be one cell with a slice missing"
  duplicate     | "may be one cell traced twice"
}

pub data Ambiguity { overlap: Overlap, doubts: List<Doubt> }

// What one outline's links make of it.
type Standing { area: Int, cell: Int = 0, links_up: Int = 0, links_down: Int = 0 }

pub fn ambiguities(outlines: [Outline], overlaps: [Overlap], cells: [Cell]) -> List<Ambiguity> {
  var standings = outlines.map(outline => Standing { area: pixels.area(outline.runs) })
  for index, cell in cells {
    for outline in cell.outlines { standings[outline].cell = index }
  }

  for overlap in overlaps {
    if not overlap.is_link() { continue }
    standings[overlap.upper].links_down += 1
    standings[overlap.lower].links_up += 1
  }

  overlaps.filter_map(overlap => {
    upper = standings[overlap.upper]
    lower = standings[overlap.lower]
    doubts = Doubt.all.filter(doubt => doubt.applies(overlap, upper, lower))
    if doubts.is_empty() { none } else { Ambiguity { overlap, doubts } }
  })
}

fn Doubt.applies(self, overlap: Overlap, upper: Standing, lower: Standing) -> Bool {
  is_slight = 2 * overlap.shared_pixels < min(upper.area, lower.area)
  are_two_cells = upper.cell != lower.cell
  match self {
    :split => overlap.is_link() and upper.links_down > 1
    :merge => overlap.is_link() and lower.links_up > 1
    :slight => overlap.is_link() and is_slight
    :gap =>
      overlap.slices_apart == 2 and are_two_cells and upper.links_down == 0 and lower.links_up == 0
    // Neighbors often share the pixels of a border, so a slight overlap is no cause for doubt.
    :duplicate => overlap.slices_apart == 0 and are_two_cells and not is_slight
  }
}
