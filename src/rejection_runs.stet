// Narrows a cell down to the few runs that a frame could name as its reason to reject it. One cell
// can reach a great many frames, and searching all of it for each of them would take too long.
import ./frame { Volume }
import ./grid { Grid, Place }
import ./pixels { Run }

// The runs that each reach further, in some direction, than all those before them. The first run to
// pass any mark is one of these.
type Records { entries: List<Record> = [] }
type Record { reach: Int, index: Size }

fn Records.add(edit self, reach: Int, index: Size) {
  if @entries.last() is some(best) and best.reach >= reach { return }
  @entries.push(Record { reach, index })
}

spec fn Records.reaches(self, mark: Int) -> Bool {
  @entries.last() is some(best) and best.reach >= mark
}

fn Records.first_past(self, mark: Int) -> Size? {
  claim if @reaches(mark + 1) {
    any record in @entries { result == record.index and record.reach > mark }
  }

  @entries.get(@entries.partition_point(record => record.reach <= mark))?.index
}

// The runs that could touch the forbidden lines in one column of frames.
type Strip {
  upward: Records = Records {},           // along the frames' left edges
  downward: Records = Records {},         // along their right edges
  by_row: Map<Size, List<Size>> = Map(),  // level with each frame, or with its bottom edge
}

pub type RejectionRuns {
  pub readonly runs: List<Run>,
  strips: Map<Size, Strip>,
  leftward: Records,
  downward: Map<Size, Records>,  // by the column of frames that a run starts in
}

// `runs` are those that a cell has in one layer of the grid.
pub fn RejectionRuns.new(grid: Grid, take runs: List<Run>) -> RejectionRuns {
  claim result.runs == old runs and result.is_for(grid)

  RejectionRuns {
    strips: strips_of(grid, runs),
    leftward: leftward_records(runs),
    downward: downward_records(grid, runs),
    runs,
  }
}

pub spec fn RejectionRuns.is_for(self, grid: Grid) -> Bool {
  are_leftward(@leftward, @runs) and are_downward(@downward, grid, @runs)
}

// Whether each record is a run's, and the last is as far left as any run.
spec fn are_leftward(records: Records, runs: [Run]) -> Bool {
  (every record in records.entries {
    record.index < runs.size and record.reach == -runs[record.index].left
  }) and every run in runs { records.reaches(-run.left) }
}

fn leftward_records(runs: [Run]) -> Records {
  claim are_leftward(result, runs)

  var records = Records {}
  for index, run in runs { records.add(-run.left, index) }
  records
}

spec fn starts_in(run: Run, grid: Grid, column: Size) -> Bool {
  grid.columns.spans.get(column) is some(xs) and xs.first <= run.left <= xs.last
}

// Whether each column's records are of runs that start in it, and its last is the lowest such run.
spec fn are_downward(by_column: Map<Size, Records>, grid: Grid, runs: [Run]) -> Bool {
  (every column, records in by_column {
    every record in records.entries {
      record.index < runs.size
        and record.reach == runs[record.index].y
        and starts_in(runs[record.index], grid, column)
    }
  })
    and every run in runs {
      every column: Size {
        if starts_in(run, grid, column) {
          by_column.get(column) is some(records) and records.reaches(run.y)
        }
      }
    }
}

fn downward_records(grid: Grid, runs: [Run]) -> Map<Size, Records> {
  claim are_downward(result, grid, runs)

  var by_column = Map<Size, Records>()
  for index, run in runs {
    invariant are_downward(by_column, grid, runs[..index])

    column = grid.columns.find(run.left, run.left) else continue
    by_column.get_or_insert(column, Records {}).add(run.y, index)
  }

  by_column
}

fn strips_of(grid: Grid, runs: [Run]) -> Map<Size, Strip> {
  var strips = Map<Size, Strip>()
  for index, run in runs {
    (first_column, end_column) = grid.columns.overlapping(run.left, run.right + 1)
    (first_row, end_row) = grid.rows.overlapping(run.y - 1, run.y)
    for column in first_column..end_column {
      xs = grid.columns.spans[column]
      edit strip = strips.get_or_insert(column, Strip {})
      if run.left < xs.first { strip.upward.add(-run.y, index) }
      if run.right >= xs.last { strip.downward.add(run.y, index) }
      for row in first_row..end_row { strip.by_row.get_or_insert(row, []).push(index) }
    }
  }

  strips
}

// Returns some of the runs, in their order. Among them is the first to touch each part of the
// frame's forbidden line, and the first that the frame forbids. That they're the first is only
// tested.
pub fn RejectionRuns.at(self, grid: Grid, place: Place) -> List<Run> {
  proved require @is_for(grid), grid.has(place)
  proved require every run in @runs {
    grid.volume(place).slices.first <= run.slice <= grid.volume(place).slices.last
  }

  claim every run in result { @runs.has(run) }
  claim if any run in @runs { grid.volume(place).forbids(run) } {
    any run in result { grid.volume(place).forbids(run) }
  }

  Volume { xs, ys, .. } = grid.volume(place)
  var found = List<Size>()
  if @strips.get(place.column) is some(strip) {
    if strip.by_row.get(place.row) is some(level) { found.extend(level) }
    if strip.upward.first_past(-ys.first) is some(index) { found.push(index) }
    if strip.downward.first_past(ys.last + 1) is some(index) { found.push(index) }
  }

  if @leftward.first_past(-xs.first) is some(index) { found.push(index) }
  if @downward.get(place.column) is some(starts) and starts.first_past(ys.last) is some(index) {
    found.push(index)
  }

  found.sorted().map(index => @runs[index])
}
