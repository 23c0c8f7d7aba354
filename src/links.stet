// Links overlapping outlines in adjacent slices into cells.
import graph
import ./pixels { Coordinate, Run }
import ./specimen { Outline }

// Outlines are given by their indexes, and `upper` is the smaller.
pub data Overlap { upper: Size, lower: Size, slices_apart: Int, shared_pixels: Int }

// A cell's outlines are in the specimen's order, so the first is where it first appears.
pub data Cell { outlines: List<Size>, runs: List<Run> }

type OwnedRun { y: Coordinate, left: Coordinate, right: Coordinate, outline: Size }

// Returns each pair of outlines that share pixels and are at most `reach` slices apart, in order.
// The outlines have to be sorted by slice.
pub fn overlaps(outlines: [Outline], reach: Coordinate) -> List<Overlap> {
  var found = List<Overlap>(), start = 0
  while start < outlines.size {
    slice = outlines[start].slice
    next = outlines.partition_point(outline => outline.slice <= slice)
    end = outlines.partition_point(outline => outline.slice <= slice + reach)
    for (upper, lower), shared_pixels in shared_by_pair(sorted_runs(outlines, start, end), next) {
      slices_apart = outlines[lower].slice - slice
      found.push(Overlap { upper, lower, slices_apart, shared_pixels })
    }

    start = next
  }

  found.sorted_by(overlap => (overlap.upper, overlap.lower))
}

fn sorted_runs(outlines: [Outline], start: Size, end: Size) -> List<OwnedRun> {
  var runs = List<OwnedRun>()
  for outline in start..end {
    for run in outlines[outline].runs {
      runs.push(OwnedRun { y: run.y, left: run.left, right: run.right, outline })
    }
  }

  runs.sort_by_int(run => run.y * (pixels.max_coordinate + 1) + run.left)
  runs
}

// Sweeps along each row. It leaves out the pairs whose upper outline is `next` or later, which are
// found with their own slice.
fn shared_by_pair(runs: [OwnedRun], next: Size) -> Map<(Size, Size), Int> {
  var shared = Map<(Size, Size), Int>()
  for index, run in runs {
    for other in runs[index + 1..] {
      if other.y != run.y or other.left > run.right { break }
      pair = (min(run.outline, other.outline), max(run.outline, other.outline))
      if pair.0 < next {
        shared.get_or_insert(pair, 0) += min(run.right, other.right) - other.left + 1
      }
    }
  }

  shared
}

pub fn Overlap.is_link(self) -> Bool { @slices_apart == 1 }

// Returns the cells in the order of their first outlines.
pub fn cells(outlines: [Outline], found: [Overlap]) -> List<Cell> {
  var linked = graph.UnionFind()
  for overlap in found {
    if overlap.is_link() { _ = linked.union(overlap.upper, overlap.lower) }
  }

  var by_root = Map<Size, Cell>()
  for index, root in linked.labels(outlines.size) {
    edit cell = by_root.get_or_insert(root, Cell { outlines: [], runs: [] })
    cell.outlines.push(index)
    cell.runs.extend(outlines[index].runs)
  }

  by_root.values()
}
