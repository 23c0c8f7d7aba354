// Adds up the cells that each volume counts.
import ./frame { counts }
import ./grid { Grid, Place }
import ./grouping { Cell }

pub spec fn is_counted_at(grid: Grid, place: Place, cell: Cell) -> Bool {
  grid.has(place) and counts(grid.volume(place), cell.runs)
}

pub spec fn is_counted_anywhere(grid: Grid, cell: Cell) -> Bool {
  any place: Place { is_counted_at(grid, place, cell) }
}

pub spec fn is_counted_at_most_once(grid: Grid, cell: Cell) -> Bool {
  every place: Place {
    every other: Place {
      if is_counted_at(grid, place, cell) and is_counted_at(grid, other, cell) { place == other }
    }
  }
}

// Only a cell's home counts it, and a cell that the grid covers has one.
pub proof fn each_cell_has_one_home(grid: Grid, cells: [Cell]) {
  claim every cell in cells { is_counted_at_most_once(grid, cell) }

  claim every cell in cells {
    if cell.runs.size > 0 and grid.covers(cell.runs) { is_counted_anywhere(grid, cell) }
  } by {
    prove if cell.runs.size > 0 and grid.covers(cell.runs) { grid.home(cell.runs) is not none }
  }
}

// A volume that counts no cell has no entry.
pub fn tally(grid: Grid, cells: [Cell]) -> Map<Place, Int> {
  claim every place: Place {
    (result.get(place) else 0) == cells.count(cell => is_counted_at(grid, place, cell))
  }

  // Frames never find more cells than there are, and a tiling finds them all.
  claim result.values().sum() <= cells.size
  claim if every cell in cells { cell.runs.size > 0 and grid.covers(cell.runs) } {
    result.values().sum() == cells.size
  }

  var totals = Map<Place, Int>()
  for cell in cells {
    if grid.home(cell.runs) is some(place) { totals.get_or_insert(place, 0) += 1 }
  }

  totals
}
