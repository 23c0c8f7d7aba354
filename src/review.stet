// Finds the overlaps where linking, or not linking, may have changed the count. The code that runs
// comes first, and then the terms that its claims use.
import ./grouping { Cell, are_one_cell, is_in_a_cell }
import ./links { Overlap, pixel_count }
import ./pixels { MinArea }
import ./rulings { Rulings }
import ./specimen { Outline }

// How many slices apart two outlines can be and still be compared, which allows for one missed
// slice.
pub const reach = 2

pub table Doubt | text: Str {
  split         | "the first overlaps several outlines below"
  merge         | "the second overlaps several outlines above"
  slight        | "they share less than half of the smaller one"
  gap           | "may be one cell with a slice missing"
  duplicate     | "may be one cell traced twice"
  shortfall     | "may be one cell with too little overlap"
}

fn Doubt.applies(self, overlap: Overlap, upper: Standing, lower: Standing) -> Bool {
  is_slight = 2 * overlap.shared_pixels < min(upper.area, lower.area)
  are_two_cells = upper.cell != lower.cell
  has_loose_end = upper.down.count == 0 or lower.up.count == 0
  match self {
    :split => overlap.is_link and upper.down.count > 1
    :merge => overlap.is_link and lower.up.count > 1
    :slight => overlap.is_link and is_slight
    // Dust can lie where the slice is missing, so a link to a small outline doesn't count.
    :gap => overlap.slices_apart == 2
      and are_two_cells
      and not upper.down.lead_to_large
      and not lower.up.lead_to_large
    // Neighbors often share the pixels of a border, so a slight overlap is no cause for doubt.
    :duplicate => overlap.slices_apart == 0 and are_two_cells and not is_slight
    :shortfall => overlap.slices_apart == 1 and are_two_cells and has_loose_end
  }
}

// What one outline's links make of it.
type Standing { area: Int, cell: Int, up: Links = Links {}, down: Links = Links {} }

// An outline's links in one direction.
type Links {
  count: Int = 0,
  lead_to_large: Bool = false,  // one of them leads to an outline of at least `min_pixels`
}

fn Links.add(edit self, other_area: Int, min_pixels: MinArea) {
  @count += 1
  if other_area >= min_pixels { @lead_to_large = true }
}

// All that doubts are judged on.
pub data Evidence {
  outlines: [Outline],
  overlaps: [Overlap],
  cells: [Cell],
  rulings: read Rulings,
  min_pixels: MinArea,
}

pub data Ambiguity { overlap: Overlap, doubts: List<Doubt> }

pub fn ambiguities(evidence: Evidence) -> List<Ambiguity> {
  proved require every overlap in evidence.overlaps { overlap.is_real(evidence.outlines, reach) }
  proved require links.has_no_pair_twice(evidence.overlaps)
  proved require grouping.are_disjoint(evidence.cells, evidence.outlines)
  proved require every overlap in evidence.overlaps {
    is_in_a_cell(evidence.cells, overlap.upper) and is_in_a_cell(evidence.cells, overlap.lower)
  }

  claim lists_doubts(result, evidence)

  standings = standings_of(evidence)
  prove every overlap in evidence.overlaps {
    every doubt: Doubt {
      doubt.applies(overlap, standings[overlap.upper], standings[overlap.lower])
        == doubt.is_true_of(overlap, evidence)
    }
  } by {
    counting_links(evidence, overlap, :down)
    counting_links(evidence, overlap, :up)
    prove (standings[overlap.upper].cell == standings[overlap.lower].cell)
        == are_one_cell(evidence.cells, overlap.upper, overlap.lower) by {
      prove evidence.cells[standings[overlap.upper].cell].outlines.has(overlap.upper)
    }
  }

  evidence.overlaps.filter_map(overlap => {
    if evidence.rulings.has((overlap.upper, overlap.lower)) { return none }
    upper = standings[overlap.upper]
    lower = standings[overlap.lower]
    doubts = Doubt.all.filter(doubt => doubt.applies(overlap, upper, lower))
    if doubts.is_empty() { none } else { Ambiguity { overlap, doubts } }
  })
}

fn standings_of(evidence: Evidence) -> List<Standing> {
  proved require grouping.are_disjoint(evidence.cells, evidence.outlines)
  claim result.size == evidence.outlines.size
  claim every i, standing in result {
    standing.area == pixel_count(evidence.outlines[i])
      and standing.up.agree_with(evidence.overlaps, i, :up, evidence)
      and standing.down.agree_with(evidence.overlaps, i, :down, evidence)
  }

  claim every i, standing in result {
    if is_in_a_cell(evidence.cells, i) {
      0 <= standing.cell < evidence.cells.size
        and every k, cell in evidence.cells { cell.outlines.has(i) == (standing.cell == k) }
    }
  }

  Evidence { outlines, overlaps, cells, min_pixels, .. } = evidence
  cell_of = grouping.cell_indexes(outlines, cells)
  var standings = List.filled_by(outlines.size, i => Standing {
    area: pixels.area(outlines[i].runs),
    cell: cell_of[i],
  })

  for done, overlap in overlaps {
    invariant every i, standing in standings {
      standing.up.agree_with(overlaps[..done], i, :up, evidence)
        and standing.down.agree_with(overlaps[..done], i, :down, evidence)
    }

    if not overlap.is_link { continue }
    Overlap { upper, lower, .. } = overlap
    standings[upper].down.add(standings[lower].area, min_pixels)
    standings[lower].up.add(standings[upper].area, min_pixels)
  }

  standings
}

// The rest of this file says what the code above should find, without calling any of it.

// Whether just the doubtful overlaps that have no ruling are listed, each with just the doubts that
// are true of it.
pub spec fn lists_doubts(listed: [Ambiguity], evidence: Evidence) -> Bool {
  (every entry in listed {
    evidence.overlaps.has(entry.overlap)
      and not evidence.has_ruling(entry.overlap)
      and entry.doubts.size > 0
      and every doubt: Doubt {
        entry.doubts.has(doubt) == doubt.is_true_of(entry.overlap, evidence)
      }
  })
    and every overlap in evidence.overlaps {
      every doubt: Doubt {
        if doubt.is_true_of(overlap, evidence) and not evidence.has_ruling(overlap) {
          any entry in listed { entry.overlap == overlap }
        }
      }
    }
}

// What each doubt means. It believes the overlap's `shared_pixels`.
pub spec fn Doubt.is_true_of(self, overlap: Overlap, evidence: Evidence) -> Bool {
  upper = evidence.outlines.get(overlap.upper) else return false
  lower = evidence.outlines.get(overlap.lower) else return false
  shares_half = 2 * overlap.shared_pixels >= min(pixel_count(upper), pixel_count(lower))
  are_two_cells = not are_one_cell(evidence.cells, overlap.upper, overlap.lower)
  match self {
    :split => evidence.is_branch(overlap, :down)
    :merge => evidence.is_branch(overlap, :up)
    :slight => overlap.is_link and not shares_half
    :gap => lower.slice == upper.slice + 2
      and are_two_cells
      and not evidence.links_to_large(evidence.overlaps, overlap.upper, :down)
      and not evidence.links_to_large(evidence.overlaps, overlap.lower, :up)
    :duplicate => lower.slice == upper.slice and are_two_cells and shares_half
    :shortfall => lower.slice == upper.slice + 1
      and are_two_cells
      and not (evidence.has_link(overlap.upper, :down) and evidence.has_link(overlap.lower, :up))
  }
}

// A link can be followed either way, from the outline at its start to the one at its end.
spec type Direction = up | down

spec fn Direction.start(self, overlap: Overlap) -> Size {
  if self is :down { overlap.upper } else { overlap.lower }
}

spec fn Direction.end(self, overlap: Overlap) -> Size {
  if self is :down { overlap.lower } else { overlap.upper }
}

spec fn is_link_from(overlap: Overlap, outline: Int, direction: Direction) -> Bool {
  overlap.is_link and direction.start(overlap) == outline
}

pub spec fn Evidence.has_ruling(self, overlap: Overlap) -> Bool {
  @rulings.has((overlap.upper, overlap.lower))
}

spec fn Evidence.has_link(self, outline: Int, direction: Direction) -> Bool {
  any overlap in @overlaps { is_link_from(overlap, outline, direction) }
}

// Whether the overlap is a link, and another one has the same start.
spec fn Evidence.is_branch(self, overlap: Overlap, direction: Direction) -> Bool {
  overlap.is_link and any other in @overlaps {
    is_link_from(other, direction.start(overlap), direction)
      and direction.end(other) != direction.end(overlap)
  }
}

// Whether a link in `among` leads from the outline to one of at least `min_pixels`.
spec fn Evidence.links_to_large(
  self,
  among: [Overlap],
  outline: Int,
  direction: Direction,
) -> Bool {
  any overlap in among {
    is_link_from(overlap, outline, direction)
      and @outlines.get(direction.end(overlap)) is some(other)
      and pixel_count(other) >= @min_pixels
  }
}

spec fn link_count(among: [Overlap], outline: Int, direction: Direction) -> Int {
  among.count(overlap => is_link_from(overlap, outline, direction))
}

// Whether these are the links in `among` that lead from the outline.
spec fn Links.agree_with(
  self,
  among: [Overlap],
  outline: Int,
  direction: Direction,
  evidence: Evidence,
) -> Bool {
  @count == link_count(among, outline, direction)
    and @lead_to_large == evidence.links_to_large(among, outline, direction)
}

// No pair is there twice, so the number of an outline's links tells whether it ends or branches.
proof fn counting_links(evidence: Evidence, overlap: Overlap, direction: Direction) {
  require links.has_no_pair_twice(evidence.overlaps), evidence.overlaps.has(overlap)

  spec count = link_count(evidence.overlaps, direction.start(overlap), direction)
  claim (count > 0) == evidence.has_link(direction.start(overlap), direction)
  claim (overlap.is_link and count > 1) == evidence.is_branch(overlap, direction)
}
