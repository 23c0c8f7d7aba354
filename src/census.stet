// Everything that's found out about one specimen under one layout.
import ./grid { Grid, Place }
import ./layout { Layout }
import ./links { Cell }
import ./review { Ambiguity }
import ./specimen { Specimen }
import ./tally

pub data Census {
  specimen: Specimen,
  grid: Grid,
  cells: List<Cell>,
  totals: Map<Place, Int>,
  ambiguities: List<Ambiguity>,
}

pub fn Census.new(take specimen: Specimen, layout: Layout) -> Census {
  grid = layout.grid(specimen.image)
  overlaps = links.overlaps(specimen.outlines, review.reach)
  cells = links.cells(specimen.outlines, overlaps)
  totals = tally.tally(grid, cells)
  ambiguities = review.ambiguities(specimen.outlines, overlaps, cells)
  Census { specimen, grid, cells, totals, ambiguities }
}

// A cell goes by the name of its first outline.
pub fn Census.name_of(self, cell: Cell) -> Text { @specimen.outlines[cell.outlines[0]].name() }
