// Everything that's found out about one specimen under one layout.
import ./breaks
import ./cuts
import ./decisions { may_be_cut_off }
import ./grid { Grid, Place }
import ./grouping { Cell }
import ./layout { Layout }
import ./links { Linking, Overlap }
import ./pixels { MinArea }
import ./review { Ambiguity, Evidence }
import ./rulings { Rulings, are_about }
import ./specimen { Specimen }
import ./specks { Specks }
import ./tally { is_counted_anywhere, is_counted_at, is_counted_at_most_once }

// Only `Census.new` can make one, so its claims cover whatever is reported.
pub type Census {
  pub readonly specimen: Specimen,
  pub readonly grid: Grid,
  pub readonly rulings: Rulings,
  pub readonly specks: Specks,
  pub readonly cells: List<Cell>,
  pub readonly totals: Map<Place, Int>,
  pub readonly ambiguities: List<Ambiguity>,
}
  claim every cell in @cells { cell.runs.size > 0 }

pub fn Census.new(
  take specimen: Specimen,
  layout: Layout,
  linking: Linking,
  min_pixels: MinArea,
) -> Census {
  proved require are_about(linking.rulings, specimen.outlines)

  // This says 2, and not `review.reach`, so that a shorter reach, which would hide every missing
  // slice, can't be proved. `min_pixels` has no part in it, so it can't change a cell or a refusal.
  spec found = links.overlaps((old specimen).outlines, 2, linking)
  spec cuts_hold = not cuts.are_contradicted(found, linking.rulings)
  claim succeeds == (layout.fits((old specimen).image) and cuts_hold)
  claim if succeeds { result.is_as_asked(old specimen, layout, linking.rulings) }
  claim if succeeds { result.has_whole_cells(found) and result.follows_rulings() }
  claim if succeeds { result.leaves_out_just_specks(min_pixels) }
  claim if succeeds { result.totals_its_cells() and result.counts_no_cell_twice() }
  claim if layout.tiles_everything() and cuts_hold { succeeds and result.counts_every_cell() }
  claim if succeeds { result.lists_for_review(found, min_pixels) }

  outlines = specimen.outlines
  rulings = linking.rulings
  grid = layout.grid(specimen.image)

  // Cells are made, and cuts are checked, with the specks still in.
  all_overlaps = links.overlaps(outlines, review.reach, linking)
  all_cells = grouping.cells(outlines, all_overlaps, rulings)
  cuts.check(outlines, all_overlaps, rulings, all_cells)

  left_out = specks.find(outlines, all_cells, min_pixels, rulings)
  cells = specks.cells_without(left_out, all_cells)
  overlaps = specks.overlaps_without(left_out, all_overlaps)

  evidence = Evidence { outlines, overlaps, cells, rulings, min_pixels }
  ambiguities = review.ambiguities(evidence)
  proof breaks.are_shortfalls(ambiguities, evidence)

  totals = tally.tally(grid, cells)
  proof cells_lie_in_the_image(specimen, cells)
  proof tally.each_cell_has_one_home(grid, cells)

  Census { specimen, grid, rulings, specks: left_out, cells, totals, ambiguities }
}

// How many counted cells are in slice 1 or reach the image's edge.
pub fn Census.cut_off_count(self) -> Int {
  claim result == @cells.count(cell => {
    may_be_cut_off(@specimen.image, cell.runs) and is_counted_anywhere(@grid, cell)
  })

  @cells.count(cell => {
    may_be_cut_off(@specimen.image, cell.runs) and @grid.home(cell.runs) is not none
  })
}

// A cell goes by the name of its first outline.
pub fn Census.name_of(self, cell: Cell) -> Text { @specimen.outlines[cell.outlines[0]].name() }

// The rest of this file serves the claims of `Census.new`. `found` is every overlap within two
// slices, including those of specks.

// The specimen and the rulings are those that were given, and the frames those that were asked for.
spec fn Census.is_as_asked(self, specimen: Specimen, layout: Layout, rulings: Rulings) -> Bool {
  identical(@specimen, specimen)
    and identical(@rulings, rulings)
    and layout.describes(@grid, @specimen.image)
}

// Each cell is all the outlines that chains of links and joins connect, with just their pixels.
spec fn Census.has_whole_cells(self, found: [Overlap]) -> Bool {
  every cell in @cells {
    cell.is_made_of(@specimen.outlines, @specimen.outlines.size)
      and grouping.breaks_no_chain(cell.outlines, found, @rulings)
      and cell.is_connected(found, @rulings)
  }
}

spec fn Census.follows_rulings(self) -> Bool {
  every pair, ruling in @rulings {
    grouping.are_one_cell(@cells, pair.0, pair.1) == (ruling is :join)
  }
}

// The specks are those that the rule gives, and nothing else vanishes. An outline that's large
// enough is always in a cell, and by default they all are.
spec fn Census.leaves_out_just_specks(self, min_pixels: MinArea) -> Bool {
  specks.are_specks_of(@specks, @cells, @specimen.outlines, min_pixels, @rulings)
    and specks.lose_nothing(@specks, @cells, @specimen.outlines)
    and every index, outline in @specimen.outlines {
      if min_pixels == 1 or links.pixel_count(outline) >= min_pixels {
        any cell in @cells { cell.outlines.has(index) }
      }
    }
}

// Each volume's total is the number of cells that the counting rule gives it.
spec fn Census.totals_its_cells(self) -> Bool {
  every place: Place {
    (@totals.get(place) else 0) == @cells.count(cell => is_counted_at(@grid, place, cell))
  }
}

spec fn Census.counts_no_cell_twice(self) -> Bool {
  @totals.values().sum() <= @cells.size
    and every cell in @cells { is_counted_at_most_once(@grid, cell) }
}

spec fn Census.counts_every_cell(self) -> Bool {
  @totals.values().sum() == @cells.size
    and every cell in @cells { is_counted_anywhere(@grid, cell) }
}

// Every doubt and every break is listed, unless the pair has a ruling or a speck, and no speck is.
spec fn Census.lists_for_review(self, found: [Overlap], min_pixels: MinArea) -> Bool {
  evidence = Evidence {
    outlines: @specimen.outlines,
    overlaps: specks.clear_overlaps(@specks, found),
    cells: @cells,
    rulings: @rulings,
    min_pixels,
  }

  review.lists_doubts(@ambiguities, evidence)
    and breaks.are_listed(@ambiguities, evidence)
    and every entry in @ambiguities { specks.are_clear_of(@specks, entry.overlap) }
}

// This is why a grid that tiles the image covers every cell.
proof fn cells_lie_in_the_image(specimen: Specimen, cells: [Cell]) {
  require every cell in cells { cell.is_made_of(specimen.outlines, specimen.outlines.size) }
  claim every cell in cells {
    cell.runs.size > 0 and every run in cell.runs { specimen.image.holds(run) }
  }
}
