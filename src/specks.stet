// Finds the cells that are too small to count. Their outlines are the specks.
import ./grouping { Cell, are_one_cell }
import ./links { Overlap, pixel_count }
import ./pixels { MinArea }
import ./rulings { Rulings }
import ./specimen { Outline }

// The indexes of the outlines that are left out, in the specimen's order.
pub type Specks = Set<Size>

// Whether every speck is droppable, and a cell's outlines are specks just when all of them are.
pub spec fn are_specks_of(
  specks: Specks,
  cells: [Cell],
  outlines: [Outline],
  min_pixels: Int,
  rulings: Rulings,
) -> Bool {
  (every index in specks { is_droppable(index, outlines, min_pixels, rulings) })
    and every cell in cells {
      every index in cell.outlines {
        specks.has(index)
          == every other in cell.outlines { is_droppable(other, outlines, min_pixels, rulings) }
      }
    }
}

// Whether the outline is under `min_pixels`, and no join names it. Any other keeps its cell.
spec fn is_droppable(index: Int, outlines: [Outline], min_pixels: Int, rulings: Rulings) -> Bool {
  outlines.get(index) is some(outline)
    and pixel_count(outline) < min_pixels
    and not is_joined(index, rulings)
}

spec fn is_joined(index: Int, rulings: Rulings) -> Bool {
  any pair, ruling in rulings { ruling is :join and (pair.0 == index or pair.1 == index) }
}

pub fn find(outlines: [Outline], cells: [Cell], min_pixels: MinArea, rulings: Rulings) -> Specks {
  proved require grouping.is_partition(cells, outlines)
  claim are_specks_of(result, cells, outlines, min_pixels, rulings)

  droppable = droppable_outlines(outlines, min_pixels, rulings)
  is_left_out = cells.map(cell => cell.outlines.all(index => droppable.has(index)))
  cell_of = grouping.cell_indexes(outlines, cells)
  var specks = Specks()
  for index, cell in cell_of {
    invariant every i: Size { specks.has(i) == (i < index and is_left_out[cell_of[i]]) }

    if is_left_out[cell] { specks.add(index) }
  }

  specks
}

fn droppable_outlines(outlines: [Outline], min_pixels: MinArea, rulings: Rulings) -> Set<Size> {
  claim every index: Size {
    result.has(index) == is_droppable(index, outlines, min_pixels, rulings)
  }

  var joined = Set<Size>()
  for pair, ruling in rulings {
    invariant every index in joined { is_joined(index, rulings) }
    invariant every done, kind in rulings {
      if kind is :join and not _rest.has(done) { joined.has(done.0) and joined.has(done.1) }
    }

    if ruling is :join { joined.extend([pair.0, pair.1]) }
  }

  var found = Set<Size>()
  for index, outline in outlines {
    if pixels.area(outline.runs) < min_pixels and not joined.has(index) { found.add(index) }
  }

  found
}

// Whether each outline is either a speck or in exactly one cell, and never both.
pub spec fn lose_nothing(specks: Specks, cells: [Cell], outlines: [Outline]) -> Bool {
  every index in 0..outlines.size {
    cells.count(cell => cell.outlines.has(index)) == if specks.has(index) { 0 } else { 1 }
  }
}

// Whether no cell has both a speck and another kind of outline.
spec fn keep_apart(specks: Specks, cells: [Cell]) -> Bool {
  every cell in cells {
    cell.outlines.size > 0
      and every index in cell.outlines { specks.has(index) == specks.has(cell.outlines[0]) }
  }
}

// Drops the cells that are made of specks.
pub fn cells_without(specks: Specks, take cells: List<Cell>) -> List<Cell> {
  proved require keep_apart(specks, cells)
  claim every cell in result { (old cells).has(cell) }
  claim every index: Size {
    result.count(cell => cell.outlines.has(index))
      == if specks.has(index) { 0 } else { (old cells).count(cell => cell.outlines.has(index)) }
  }

  claim every a: Size {
    every b: Size {
      are_one_cell(result, a, b) == (are_one_cell(old cells, a, b) and not specks.has(a))
    }
  }

  cells.retain(cell => not specks.has(cell.outlines[0]))
  cells
}

pub spec fn are_clear_of(specks: Specks, overlap: Overlap) -> Bool {
  not specks.has(overlap.upper) and not specks.has(overlap.lower)
}

pub spec fn clear_overlaps(specks: Specks, found: [Overlap]) -> [Overlap] {
  found.filter(overlap => are_clear_of(specks, overlap))
}

// Drops the overlaps that have a speck. Specks are linked only to each other, so that takes no link
// from a cell that stays.
pub fn overlaps_without(specks: Specks, take found: List<Overlap>) -> List<Overlap> {
  claim identical(result, clear_overlaps(specks, old found))

  found.retain(overlap => not specks.has(overlap.upper) and not specks.has(overlap.lower))
  found
}
