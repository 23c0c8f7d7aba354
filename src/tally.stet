// Adds up the cells that each volume counts.
import ./frame { counts }
import ./grid { Grid, Place }
import ./grouping { Cell }

// A volume that counts no cell has no entry.
pub fn tally(grid: Grid, cells: [Cell]) -> Map<Place, Int> {
  claim every place: Place {
    (result.get(place) else 0)
      == cells.count(cell => grid.has(place) and counts(grid.volume(place), cell.runs))
  }

  // Frames never find more cells than there are, and a tiling finds them all.
  claim result.values().sum() <= cells.size
  claim if every cell in cells { cell.runs.size > 0 and grid.covers(cell.runs) } {
    result.values().sum() == cells.size
  }

  var totals = Map<Place, Int>()
  for cell in cells {
    if grid.home(cell.runs) is some(place) { totals.get_or_insert(place, 0) += 1 }
  }

  totals
}
