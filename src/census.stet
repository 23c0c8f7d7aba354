// Everything that's found out about one specimen under one layout.
import ./breaks
import ./cuts
import ./decisions { may_be_cut_off }
import ./frame { counts }
import ./grid { Grid, Place }
import ./grouping { Cell }
import ./layout { Layout }
import ./links { Linking }
import ./pixels { MinArea }
import ./review { Ambiguity, Evidence }
import ./rulings { Rulings, are_about }
import ./specimen { Specimen }
import ./specks { Specks }
import ./tally

// Only `Census.new` can make one, so its claims cover whatever is reported.
pub type Census {
  pub readonly specimen: Specimen,
  pub readonly grid: Grid,
  pub readonly rulings: Rulings,
  pub readonly specks: Specks,
  pub readonly cells: List<Cell>,
  pub readonly totals: Map<Place, Int>,
  pub readonly ambiguities: List<Ambiguity>,
}
  claim every cell in @cells { cell.runs.size > 0 }

pub fn Census.new(
  take specimen: Specimen,
  layout: Layout,
  linking: Linking,
  min_pixels: MinArea,
) -> Census {
  proved require are_about(linking.rulings, specimen.outlines)

  // `min_pixels` has no part in these, so it can't change a cell, or which rulings are refused.
  spec found = links.overlaps((old specimen).outlines, 2, linking)
  spec cuts_hold = not cuts.are_contradicted(found, linking.rulings)
  claim succeeds == (layout.fits((old specimen).image) and cuts_hold)

  // The frames are those that were asked for, and each cell is a whole cell of the specimen.
  claim if succeeds {
    outlines = result.specimen.outlines
    identical(result.specimen, old specimen)
      and layout.describes(result.grid, result.specimen.image)
      and specks.are_specks_of(result.specks, result.cells, outlines, min_pixels, linking.rulings)
      and every cell in result.cells {
        cell.is_made_of(outlines, outlines.size)
          and grouping.breaks_no_chain(cell.outlines, found, linking.rulings)
          and cell.is_connected(found, linking.rulings)
      }
  }

  // Nothing vanishes.
  claim if succeeds {
    specks.lose_nothing(result.specks, result.cells, result.specimen.outlines)
  }

  // An outline that's large enough is always in a cell, and by default they all are.
  claim if succeeds {
    every index, outline in result.specimen.outlines {
      if min_pixels == 1 or links.pixel_count(outline) >= min_pixels {
        any cell in result.cells { cell.outlines.has(index) }
      }
    }
  }

  // No speck is listed for review.
  claim if succeeds {
    every entry in result.ambiguities { specks.are_clear_of(result.specks, entry.overlap) }
  }

  // No ruling is contradicted.
  claim if succeeds {
    identical(result.rulings, linking.rulings) and every pair, ruling in linking.rulings {
      grouping.are_one_cell(result.cells, pair.0, pair.1) == (ruling is :join)
    }
  }

  // Each volume's total is the number of cells that the counting rule gives it.
  claim if succeeds {
    every place: Place {
      (result.totals.get(place) else 0)
        == result.cells.count(cell => is_counted_at(result.grid, place, cell))
    }
  }

  // No cell is counted twice.
  claim if succeeds {
    result.totals.values().sum() <= result.cells.size
      and every cell in result.cells { is_counted_at_most_once(result.grid, cell) }
  }

  // A tiling counts every cell.
  claim if layout.tiles_everything() and cuts_hold {
    succeeds and result.totals.values().sum() == result.cells.size and every cell in result.cells {
      any place: Place { is_counted_at(result.grid, place, cell) }
    }
  }

  // Every doubt about outlines that overlap within two slices is listed, unless they have a ruling
  // or one is a speck.
  claim if succeeds {
    outlines = result.specimen.outlines
    in_cells = found.filter(overlap => specks.are_clear_of(result.specks, overlap))
    review.lists_doubts(result.ambiguities, Evidence {
      outlines,
      overlaps: in_cells,
      cells: result.cells,
      rulings: linking.rulings,
      min_pixels,
    })
  }

  // No cell begins or ends against an outline in the next slice without a word, since that's how
  // one that's broken in two would look.
  claim if succeeds {
    in_cells = found.filter(overlap => specks.are_clear_of(result.specks, overlap))
    outlines = result.specimen.outlines
    breaks.are_listed(result.ambiguities, Evidence {
      outlines,
      overlaps: in_cells,
      cells: result.cells,
      rulings: linking.rulings,
      min_pixels,
    })
  }

  grid = layout.grid(specimen.image)
  var overlaps = links.overlaps(specimen.outlines, review.reach, linking)
  groups = grouping.cells(specimen.outlines, overlaps, linking.rulings)
  prove every cell in groups {
    cell.runs.size > 0 and every run in cell.runs { specimen.image.holds(run) }
  }

  cuts.check(specimen.outlines, overlaps, linking.rulings, groups)

  // Specks are linked only to each other, so dropping their overlaps takes no link from a cell.
  left_out = specks.find(specimen.outlines, groups, min_pixels, linking.rulings)
  overlaps.retain(overlap => not left_out.has(overlap.upper) and not left_out.has(overlap.lower))
  prove identical(overlaps, found.filter(overlap => specks.are_clear_of(left_out, overlap)))
  ambiguities = review.ambiguities(Evidence {
    outlines: specimen.outlines,
    overlaps,
    cells: groups,
    rulings: linking.rulings,
    min_pixels,
  })

  spec with_specks = groups
  cells = specks.cells_without(left_out, groups)
  spec evidence = Evidence {
    outlines: specimen.outlines,
    overlaps,
    cells,
    rulings: linking.rulings,
    min_pixels,
  }

  prove review.lists_doubts(ambiguities, evidence) by {
    prove every overlap in overlaps {
      grouping.are_one_cell(cells, overlap.upper, overlap.lower)
        == grouping.are_one_cell(with_specks, overlap.upper, overlap.lower)
    }
  }

  proof breaks.are_shortfalls(ambiguities, evidence)
  prove if layout.tiles_everything() {
    every cell in cells { grid.covers(cell.runs) and grid.home(cell.runs) is not none }
  }

  prove every cell in cells { is_counted_at_most_once(grid, cell) } by {
    prove every place: Place {
      if is_counted_at(grid, place, cell) { grid.home(cell.runs) == place }
    }
  }

  totals = tally.tally(grid, cells)
  Census { specimen, grid, rulings: linking.rulings, specks: left_out, cells, totals, ambiguities }
}

spec fn is_counted_at(grid: Grid, place: Place, cell: Cell) -> Bool {
  grid.has(place) and counts(grid.volume(place), cell.runs)
}

spec fn is_counted_at_most_once(grid: Grid, cell: Cell) -> Bool {
  every place: Place {
    every other: Place {
      if is_counted_at(grid, place, cell) and is_counted_at(grid, other, cell) { place == other }
    }
  }
}

// How many counted cells are in slice 1 or reach the image's edge.
pub fn Census.cut_off_count(self) -> Int {
  claim result == @cells.count(cell => {
    may_be_cut_off(@specimen.image, cell.runs)
      and any place: Place { is_counted_at(@grid, place, cell) }
  })

  @cells.count(cell => {
    may_be_cut_off(@specimen.image, cell.runs) and @grid.home(cell.runs) is not none
  })
}

// A cell goes by the name of its first outline.
pub fn Census.name_of(self, cell: Cell) -> Text { @specimen.outlines[cell.outlines[0]].name() }
