// Proves that no cell is broken in two between adjacent slices without a word. Nothing here runs.
//
// A break is the harm: a cell stops against an outline that it overlaps in the next slice, and has
// nothing in that slice itself. A shortfall is the doubt that review.stet raises, which goes by
// the two outlines' own links. Every break is a shortfall, but a shortfall needn't be a break: one
// arm of a cell can stop while another goes on.
import ./grouping { Cell }
import ./links { Overlap }
import ./review { Ambiguity, Doubt, Evidence }
import ./specimen { Outline }

// Whether each break is listed, unless it has a ruling.
pub spec fn are_listed(listed: [Ambiguity], evidence: Evidence) -> Bool {
  every overlap in evidence.overlaps {
    every cell in evidence.cells {
      if is_break(cell, overlap, evidence.outlines) and not evidence.has_ruling(overlap) {
        any entry in listed { entry.overlap == overlap }
      }
    }
  }
}

// Whether the overlap is between adjacent slices, and the cell has one of its outlines, and nothing
// in the other one's slice.
spec fn is_break(cell: Cell, overlap: Overlap, outlines: [Outline]) -> Bool {
  overlap.slices_apart == 1
    and ((cell.outlines.has(overlap.upper) and not has_slice_of(cell, overlap.lower, outlines))
      or (cell.outlines.has(overlap.lower) and not has_slice_of(cell, overlap.upper, outlines)))
}

spec fn has_slice_of(cell: Cell, other: Size, outlines: [Outline]) -> Bool {
  any index in cell.outlines { outlines.get(index)?.slice == outlines.get(other)?.slice }
}

pub proof fn are_shortfalls(listed: [Ambiguity], evidence: Evidence) {
  require review.lists_doubts(listed, evidence)
  require every overlap in evidence.overlaps {
    overlap.is_real(evidence.outlines, review.reach)
      and if overlap.is_link { overlap.slices_apart == 1 }
  }

  require every cell in evidence.cells {
    grouping.breaks_no_chain(cell.outlines, evidence.overlaps, evidence.rulings)
  }

  require grouping.are_disjoint(evidence.cells, evidence.outlines)
  claim are_listed(listed, evidence)

  prove every index in 0..evidence.outlines.size {
    every j, cell in evidence.cells {
      every k, other in evidence.cells {
        if cell.outlines.has(index) and other.outlines.has(index) { j == k }
      }
    }
  }

  // A link into the other slice would have put an outline of that slice in the cell.
  prove every overlap in evidence.overlaps {
    every cell in evidence.cells {
      if is_break(cell, overlap, evidence.outlines) {
        Doubt.shortfall.is_true_of(overlap, evidence)
      }
    }
  }
}
