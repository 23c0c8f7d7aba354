// Everything that's found out about one specimen under one layout.
import ./grid { Grid, Place }
import ./layout { Layout }
import ./links { Cell }
import ./specimen { Specimen }
import ./tally

pub data Census { specimen: Specimen, grid: Grid, cells: List<Cell>, totals: Map<Place, Int> }

pub fn Census.new(take specimen: Specimen, layout: Layout) -> Census {
  grid = layout.grid(specimen.image)
  cells = links.cells(specimen.outlines, links.overlaps(specimen.outlines, 1))
  totals = tally.tally(grid, cells)
  Census { specimen, grid, cells, totals }
}

// A cell goes by the name of its first outline.
pub fn Census.name_of(self, cell: Cell) -> Text { @specimen.outlines[cell.outlines[0]].name() }
