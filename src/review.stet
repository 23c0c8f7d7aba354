// Finds the overlaps where linking, or not linking, may have changed the count.
import ./grouping { Cell, are_one_cell }
import ./links { Overlap, pixel_count }
import ./pixels { MinArea }
import ./rulings { Rulings }
import ./specimen { Outline }

// How many slices apart two outlines can be and still be compared, which allows for one missed
// slice.
pub const reach = 2

pub table Doubt | text: Str {
  split         | "the first overlaps several outlines below"
  merge         | "the second overlaps several outlines above"
  slight        | "they share less than half of the smaller one"
  gap           | "may be one cell with a slice missing"
  duplicate     | "may be one cell traced twice"
  shortfall     | "may be one cell with too little overlap"
}

pub data Ambiguity { overlap: Overlap, doubts: List<Doubt> }

// What one outline's links make of it.
type Standing {
  area: Int,
  cell: Int,
  links_up: Int = 0,
  links_down: Int = 0,
  has_large_above: Bool = false,  // it has a link up to an outline of at least `min_pixels`
  has_large_below: Bool = false,  // the same, downward
}

// What each doubt means. It believes the overlap's `shared_pixels`.
spec fn Doubt.is_true_of(
  self,
  overlap: Overlap,
  overlaps: [Overlap],
  outlines: [Outline],
  cells: [Cell],
  min_pixels: Int,
) -> Bool {
  upper = outlines.get(overlap.upper) else return false
  lower = outlines.get(overlap.lower) else return false
  shares_half = 2 * overlap.shared_pixels >= min(pixel_count(upper), pixel_count(lower))
  are_two_cells = not are_one_cell(cells, overlap.upper, overlap.lower)
  has_link_down = any other in overlaps { other.is_link and other.upper == overlap.upper }
  has_link_up = any other in overlaps { other.is_link and other.lower == overlap.lower }
  match self {
    :split => overlap.is_link and any other in overlaps {
      other.is_link and other.upper == overlap.upper and other.lower != overlap.lower
    }
    :merge => overlap.is_link and any other in overlaps {
      other.is_link and other.lower == overlap.lower and other.upper != overlap.upper
    }
    :slight => overlap.is_link and not shares_half
    :gap => lower.slice == upper.slice + 2
      and are_two_cells
      and not links_down_to_large(overlaps, overlap.upper, outlines, min_pixels)
      and not links_up_to_large(overlaps, overlap.lower, outlines, min_pixels)
    :duplicate => lower.slice == upper.slice and are_two_cells and shares_half
    :shortfall =>
      lower.slice == upper.slice + 1 and are_two_cells and not (has_link_down and has_link_up)
  }
}

spec fn links_down_to_large(
  overlaps: [Overlap],
  outline: Int,
  outlines: [Outline],
  min_pixels: Int,
) -> Bool {
  any overlap in overlaps {
    overlap.is_link and overlap.upper == outline and is_large(overlap.lower, outlines, min_pixels)
  }
}

spec fn links_up_to_large(
  overlaps: [Overlap],
  outline: Int,
  outlines: [Outline],
  min_pixels: Int,
) -> Bool {
  any overlap in overlaps {
    overlap.is_link and overlap.lower == outline and is_large(overlap.upper, outlines, min_pixels)
  }
}

spec fn is_large(index: Int, outlines: [Outline], min_pixels: Int) -> Bool {
  outlines.get(index) is some(outline) and pixel_count(outline) >= min_pixels
}

// Whether just the doubtful overlaps that have no ruling are listed, each with just the doubts that
// are true of it.
pub spec fn lists_doubts(
  listed: [Ambiguity],
  overlaps: [Overlap],
  outlines: [Outline],
  cells: [Cell],
  rulings: Rulings,
  min_pixels: Int,
) -> Bool {
  (every entry in listed {
    overlaps.has(entry.overlap)
      and not rulings.has((entry.overlap.upper, entry.overlap.lower))
      and entry.doubts.size > 0
      and every doubt: Doubt {
        entry.doubts.has(doubt)
          == doubt.is_true_of(entry.overlap, overlaps, outlines, cells, min_pixels)
      }
  })
    and every overlap in overlaps {
      every doubt: Doubt {
        if doubt.is_true_of(overlap, overlaps, outlines, cells, min_pixels)
            and not rulings.has((overlap.upper, overlap.lower)) {
          any entry in listed { entry.overlap == overlap }
        }
      }
    }
}

// Whether each overlap between adjacent slices is listed if a cell stops there, unless it has a
// ruling.
pub spec fn lists_breaks(
  listed: [Ambiguity],
  overlaps: [Overlap],
  outlines: [Outline],
  cells: [Cell],
  rulings: Rulings,
) -> Bool {
  every overlap in overlaps {
    every cell in cells {
      if overlap.slices_apart == 1
          and stops_at(cell, overlap, outlines)
          and not rulings.has((overlap.upper, overlap.lower)) {
        any entry in listed { entry.overlap == overlap }
      }
    }
  }
}

// Whether the cell has one of the overlap's outlines, and nothing in the other one's slice.
spec fn stops_at(cell: Cell, overlap: Overlap, outlines: [Outline]) -> Bool {
  (cell.outlines.has(overlap.upper) and not has_slice_of(cell, overlap.lower, outlines))
    or (cell.outlines.has(overlap.lower) and not has_slice_of(cell, overlap.upper, outlines))
}

spec fn has_slice_of(cell: Cell, other: Size, outlines: [Outline]) -> Bool {
  any index in cell.outlines { outlines.get(index)?.slice == outlines.get(other)?.slice }
}

pub proof fn breaks_are_doubts(
  listed: [Ambiguity],
  overlaps: [Overlap],
  outlines: [Outline],
  cells: [Cell],
  rulings: Rulings,
  min_pixels: Int,
) {
  require lists_doubts(listed, overlaps, outlines, cells, rulings, min_pixels)
  require every overlap in overlaps {
    overlap.is_real(outlines, reach) and if overlap.is_link { overlap.slices_apart == 1 }
  }

  require every cell in cells { grouping.breaks_no_chain(cell.outlines, overlaps, rulings) }
  require every index in 0..outlines.size { cells.count(cell => cell.outlines.has(index)) <= 1 }
  claim lists_breaks(listed, overlaps, outlines, cells, rulings)

  prove every index in 0..outlines.size {
    every j, cell in cells {
      every k, other in cells {
        if cell.outlines.has(index) and other.outlines.has(index) { j == k }
      }
    }
  }

  // A link into the other slice would have put an outline of that slice in the cell.
  prove every overlap in overlaps {
    every cell in cells {
      if overlap.slices_apart == 1 and stops_at(cell, overlap, outlines) {
        Doubt.shortfall.is_true_of(overlap, overlaps, outlines, cells, min_pixels)
      }
    }
  }
}

pub fn ambiguities(
  outlines: [Outline],
  overlaps: [Overlap],
  cells: [Cell],
  rulings: Rulings,
  min_pixels: MinArea,
) -> List<Ambiguity> {
  proved require every overlap in overlaps { overlap.is_real(outlines, reach) }
  proved require links.has_no_pair_twice(overlaps), grouping.is_partition(cells, outlines)
  claim lists_doubts(result, overlaps, outlines, cells, rulings, min_pixels)

  standings = standings_of(outlines, overlaps, cells, min_pixels)
  prove every overlap in overlaps {
    every doubt: Doubt {
      doubt.applies(overlap, standings[overlap.upper], standings[overlap.lower])
        == doubt.is_true_of(overlap, overlaps, outlines, cells, min_pixels)
    }
  } by {
    counting_links_down(overlaps, overlap)
    counting_links_up(overlaps, overlap)
    prove (standings[overlap.upper].cell == standings[overlap.lower].cell)
        == are_one_cell(cells, overlap.upper, overlap.lower) by {
      prove cells[standings[overlap.upper].cell].outlines.has(overlap.upper)
    }
  }

  overlaps.filter_map(overlap => {
    if rulings.has((overlap.upper, overlap.lower)) { return none }
    upper = standings[overlap.upper]
    lower = standings[overlap.lower]
    doubts = Doubt.all.filter(doubt => doubt.applies(overlap, upper, lower))
    if doubts.is_empty() { none } else { Ambiguity { overlap, doubts } }
  })
}

spec fn links_down(overlaps: [Overlap], outline: Int) -> Int {
  overlaps.count(overlap => overlap.is_link and overlap.upper == outline)
}

spec fn links_up(overlaps: [Overlap], outline: Int) -> Int {
  overlaps.count(overlap => overlap.is_link and overlap.lower == outline)
}

proof fn counting_links_down(overlaps: [Overlap], overlap: Overlap) {
  require links.has_no_pair_twice(overlaps), overlaps.has(overlap)
  claim (links_down(overlaps, overlap.upper) == 0)
    == every other in overlaps { not other.is_link or other.upper != overlap.upper }
  claim if overlap.is_link {
    (links_down(overlaps, overlap.upper) > 1) == any other in overlaps {
      other.is_link and other.upper == overlap.upper and other.lower != overlap.lower
    }
  }
}

proof fn counting_links_up(overlaps: [Overlap], overlap: Overlap) {
  require links.has_no_pair_twice(overlaps), overlaps.has(overlap)
  claim (links_up(overlaps, overlap.lower) == 0)
    == every other in overlaps { not other.is_link or other.lower != overlap.lower }
  claim if overlap.is_link {
    (links_up(overlaps, overlap.lower) > 1) == any other in overlaps {
      other.is_link and other.lower == overlap.lower and other.upper != overlap.upper
    }
  }
}

fn standings_of(
  outlines: [Outline],
  overlaps: [Overlap],
  cells: [Cell],
  min_pixels: MinArea,
) -> List<Standing> {
  proved require grouping.is_partition(cells, outlines)
  claim result.size == outlines.size
  claim every i, standing in result {
    standing.area == pixel_count(outlines[i])
      and standing.links_down == links_down(overlaps, i)
      and standing.links_up == links_up(overlaps, i)
      and standing.has_large_below == links_down_to_large(overlaps, i, outlines, min_pixels)
      and standing.has_large_above == links_up_to_large(overlaps, i, outlines, min_pixels)
  }

  claim every i, standing in result {
    0 <= standing.cell < cells.size
      and every k, cell in cells { cell.outlines.has(i) == (standing.cell == k) }
  }

  cell_of = grouping.cell_indexes(outlines, cells)
  var standings = List.filled_by(outlines.size, i => Standing {
    area: pixels.area(outlines[i].runs),
    cell: cell_of[i],
  })

  for done, overlap in overlaps {
    invariant every i, standing in standings {
      standing.links_down == links_down(overlaps[..done], i)
        and standing.links_up == links_up(overlaps[..done], i)
        and standing.has_large_below
          == links_down_to_large(overlaps[..done], i, outlines, min_pixels)
        and standing.has_large_above == links_up_to_large(overlaps[..done], i, outlines, min_pixels)
    }

    if not overlap.is_link { continue }
    Overlap { upper, lower, .. } = overlap
    standings[upper].links_down += 1
    standings[lower].links_up += 1
    if standings[lower].area >= min_pixels { standings[upper].has_large_below = true }
    if standings[upper].area >= min_pixels { standings[lower].has_large_above = true }
  }

  standings
}

fn Doubt.applies(self, overlap: Overlap, upper: Standing, lower: Standing) -> Bool {
  is_slight = 2 * overlap.shared_pixels < min(upper.area, lower.area)
  are_two_cells = upper.cell != lower.cell
  has_loose_end = upper.links_down == 0 or lower.links_up == 0
  match self {
    :split => overlap.is_link and upper.links_down > 1
    :merge => overlap.is_link and lower.links_up > 1
    :slight => overlap.is_link and is_slight
    // Dust can lie where the slice is missing, so a link to a small outline doesn't count.
    :gap => overlap.slices_apart == 2
      and are_two_cells
      and not upper.has_large_below
      and not lower.has_large_above
    // Neighbors often share the pixels of a border, so a slight overlap is no cause for doubt.
    :duplicate => overlap.slices_apart == 0 and are_two_cells and not is_slight
    :shortfall => overlap.slices_apart == 1 and are_two_cells and has_loose_end
  }
}
