// Finds the outlines that are too small to be part of a cell.
import ./axis { Length }
import ./links { Cell, Overlap, are_one_cell, pixel_count }
import ./pixels
import ./rulings { Rulings }
import ./specimen { Outline }

// The indexes of the outlines that are left out, in the specimen's order.
pub type Specks = Set<Size>

// Whether `specks` has just the outlines that are under `min_pixels`, and that no join names.
pub spec fn are_specks_of(
  specks: Specks,
  outlines: [Outline],
  min_pixels: Int,
  rulings: Rulings,
) -> Bool {
  (every index in specks { index < outlines.size }) and every index, outline in outlines {
    specks.has(index) == (pixel_count(outline) < min_pixels and not is_joined(index, rulings))
  }
}

spec fn is_joined(index: Int, rulings: Rulings) -> Bool {
  any pair, ruling in rulings { ruling is :join and (pair.0 == index or pair.1 == index) }
}

// An outline that a join names is kept however small it is, since no report may contradict a
// ruling.
pub fn find(outlines: [Outline], min_pixels: Length, rulings: Rulings) -> Specks {
  claim are_specks_of(result, outlines, min_pixels, rulings)

  var joined = Set<Size>()
  for pair, ruling in rulings {
    invariant every index in joined { is_joined(index, rulings) }
    invariant every done, kind in rulings {
      if kind is :join and not _rest.has(done) { joined.has(done.0) and joined.has(done.1) }
    }

    if ruling is :join { joined.extend([pair.0, pair.1]) }
  }

  var specks = Specks()
  for index, outline in outlines {
    invariant are_specks_of(specks, outlines[..index], min_pixels, rulings)

    if pixels.area(outline.runs) < min_pixels and not joined.has(index) { specks.add(index) }
  }

  specks
}

pub spec fn are_clear_of(specks: Specks, overlap: Overlap) -> Bool {
  not specks.has(overlap.upper) and not specks.has(overlap.lower)
}

// Whether each outline is either a speck or in exactly one cell, and never both.
pub spec fn lose_nothing(specks: Specks, cells: [Cell], outlines: [Outline]) -> Bool {
  every index in 0..outlines.size {
    cells.count(cell => cell.outlines.has(index)) == if specks.has(index) { 0 } else { 1 }
  }
}

// Whether no cell has both a speck and another kind of outline.
pub spec fn keep_apart(specks: Specks, cells: [Cell]) -> Bool {
  every cell in cells {
    cell.outlines.size > 0
      and every index in cell.outlines { specks.has(index) == specks.has(cell.outlines[0]) }
  }
}

pub proof fn specks_are_alone(
  specks: Specks,
  cells: [Cell],
  outlines: [Outline],
  found: [Overlap],
  rulings: Rulings,
) {
  require links.are_cells_of(cells, outlines, found, rulings)
  require every overlap in found { are_clear_of(specks, overlap) }
  require every index in specks { not is_joined(index, rulings) }
  claim keep_apart(specks, cells)

  // Parting the specks from the rest breaks no chain.
  prove links.breaks_no_chain(specks.keys(), found, rulings)
}

// Drops the cells that are made of specks.
pub fn cells_without(specks: Specks, take cells: List<Cell>) -> List<Cell> {
  proved require keep_apart(specks, cells)
  claim every cell in result { (old cells).has(cell) }
  claim every index: Size {
    result.count(cell => cell.outlines.has(index))
      == if specks.has(index) { 0 } else { (old cells).count(cell => cell.outlines.has(index)) }
  }

  claim every a: Size {
    every b: Size {
      are_one_cell(result, a, b) == (are_one_cell(old cells, a, b) and not specks.has(a))
    }
  }

  cells.retain(cell => not specks.has(cell.outlines[0]))
  cells
}
