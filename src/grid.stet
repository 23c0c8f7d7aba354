// A grid of volumes, and which of them counts a cell.
//
// The frames have to line up in columns. Staggered ones could count a cell twice, though they
// don't overlap.
import ./axis { Axis }
import ./frame { Volume, counts }
import ./pixels { Run }

pub data Grid { columns: Axis, rows: Axis, layers: Axis }

// Names one volume of a grid.
pub data Place { layer: Size, row: Size, column: Size }

pub fn Place.name(self) -> Text { "d{@layer + 1}r{@row + 1}c{@column + 1}" }

pub spec fn Grid.has(self, place: Place) -> Bool {
  place.layer < @layers.spans.size
    and place.row < @rows.spans.size
    and place.column < @columns.spans.size
}

pub fn Grid.volume(self, place: Place) -> Volume {
  Volume {
    xs: @columns.spans[place.column],
    ys: @rows.spans[place.row],
    slices: @layers.spans[place.layer],
  }
}

// Whether all of the cell's pixels are in the grid's volumes.
pub spec fn Grid.covers(self, cell: [Run]) -> Bool {
  every run in cell {
    @layers.covers(run.slice, run.slice)
      and @rows.covers(run.y, run.y)
      and @columns.covers(run.left, run.right)
  }
}

// Returns the volume that counts the cell.
pub fn Grid.home(self, cell: [Run]) -> Place? {
  claim if result is some(place) { @has(place) and counts(@volume(place), cell) }

  // No other volume counts it.
  claim every place: Place {
    if @has(place) and counts(@volume(place), cell) { result == place }
  }

  // A tiling misses no cell, whatever its shape.
  claim if cell.size > 0 and @covers(cell) { result is not none }

  place = try @earliest_met(cell)
  volume = @volume(place)
  if cell.any(run => volume.forbids(run)) { none } else { place }
}

// A volume forbids all that's in the volumes before it in this order: the top layer first, then the
// left column, and then the bottom row.
fn is_before(a: Place, b: Place) -> Bool {
  if a.layer != b.layer { return a.layer < b.layer }
  if a.column != b.column { return a.column < b.column }
  a.row > b.row
}

fn Grid.earliest_met(self, cell: [Run]) -> Place? {
  claim @is_earliest_met(result, cell)

  var earliest: Place? = none
  for index, run in cell {
    // No run so far meets a volume before `earliest`, so only that one could count the cell.
    invariant @is_earliest_met(earliest, cell[..index])

    place = @leftmost_met(run) else continue
    if earliest is some(best) and not is_before(place, best) { continue }
    earliest = place
  }

  earliest
}

spec fn Grid.is_earliest_met(self, found: Place?, runs: [Run]) -> Bool {
  (if found is some(best) {
    @has(best) and any run in runs { @volume(best).meets(run) }
  })
    and every run in runs {
      if @leftmost_met(run) is some(place) { found is some(best) and not is_before(place, best) }
    }
}

fn Grid.leftmost_met(self, run: Run) -> Place? {
  claim if result is some(place) { @has(place) and @volume(place).meets(run) }
  claim every place: Place {
    if @has(place) and @volume(place).meets(run) {
      result is some(found) and not is_before(place, found)
    }
  }

  Place {
    layer: try @layers.find(run.slice, run.slice),
    row: try @rows.find(run.y, run.y),
    column: try @columns.find(run.left, run.right),
  }
}
