// Links overlapping outlines in adjacent slices into cells.
import graph
import ./pixels { Coordinate, Run }
import ./specimen { Outline, is_sorted_by_slice }

// Outlines are given by their indexes, and `upper` is the smaller.
pub data Overlap { upper: Size, lower: Size, slices_apart: Int, shared_pixels: Int }

// A cell's outlines are in the specimen's order, so the first is where it first appears.
pub data Cell { outlines: List<Size>, runs: List<Run> }

type OwnedRun { y: Coordinate, left: Coordinate, right: Coordinate, outline: Size }
  claim @left <= @right

// Whether the outlines have a pixel at the same x and y.
pub spec fn share_a_pixel(a: Outline, b: Outline) -> Bool {
  any run in a.runs {
    any other in b.runs {
      run.y == other.y and run.left <= other.right and other.left <= run.right
    }
  }
}

// Whether `found` has the pairs that share a pixel and are at most `reach` slices apart, and no
// others. It doesn't say how many pixels they share.
pub spec fn lists_overlaps(found: [Overlap], outlines: [Outline], reach: Int) -> Bool {
  (every overlap in found { overlap.is_real(outlines, reach) })
    and has_overlaps_before(found, outlines, reach, outlines.size)
}

pub spec fn Overlap.is_real(self, outlines: [Outline], reach: Int) -> Bool {
  @upper <= @lower < outlines.size
    and @slices_apart == outlines[@lower].slice - outlines[@upper].slice
    and @slices_apart <= reach
    and share_a_pixel(outlines[@upper], outlines[@lower])
}

// Whether no pair is missing whose upper outline comes before `end`.
spec fn has_overlaps_before(found: [Overlap], outlines: [Outline], reach: Int, end: Int) -> Bool {
  every lower in 0..outlines.size {
    every upper in 0..min(lower, end) {
      if outlines[lower].slice - outlines[upper].slice <= reach
          and share_a_pixel(outlines[upper], outlines[lower]) {
        any overlap in found { overlap.upper == upper and overlap.lower == lower }
      }
    }
  }
}

pub spec fn has_no_pair_twice(found: [Overlap]) -> Bool {
  every j in 0..found.size {
    every i in 0..j {
      found[i].upper != found[j].upper or found[i].lower != found[j].lower
    }
  }
}

// Returns each pair of outlines that share pixels and are at most `reach` slices apart, in order.
pub fn overlaps(outlines: [Outline], reach: Coordinate) -> List<Overlap> {
  proved require is_sorted_by_slice(outlines)
  claim lists_overlaps(result, outlines, reach)
  claim has_no_pair_twice(result)

  var found = List<Overlap>(), start = 0
  while start < outlines.size {
    invariant every overlap in found { overlap.is_real(outlines, reach) }
    invariant has_overlaps_before(found, outlines, reach, start)
    invariant has_no_pair_twice(found)
    invariant every overlap in found { overlap.upper < start }

    slice = outlines[start].slice
    next = outlines.partition_point(outline => outline.slice <= slice)
    end = outlines.partition_point(outline => outline.slice <= slice + reach)
    shared = shared_among(outlines, start, next, end)
    for (upper, lower), shared_pixels in shared {
      invariant every overlap in found { overlap.is_real(outlines, reach) }
      invariant has_overlaps_before(found, outlines, reach, start)
      invariant has_no_pair_twice(found)
      invariant every overlap in found {
        overlap.upper < next and not _rest.has((overlap.upper, overlap.lower))
      }

      invariant every pair, _ in shared {
        _rest.has(pair)
          or any overlap in found { overlap.upper == pair.0 and overlap.lower == pair.1 }
      }

      slices_apart = outlines[lower].slice - slice
      found.push(Overlap { upper, lower, slices_apart, shared_pixels })
    }

    start = next
  }

  found.sorted_by(overlap => (overlap.upper, overlap.lower))
}

// Counts the pixels that each outline in `start..next` shares with each later one before `end`.
fn shared_among(outlines: [Outline], start: Size, next: Size, end: Size) -> Map<(Size, Size), Int> {
  proved require end <= outlines.size
  claim every pair, _ in result {
    start <= pair.0 < next
      and pair.0 <= pair.1 < end
      and share_a_pixel(outlines[pair.0], outlines[pair.1])
  }

  claim every lower in start..end {
    every upper in start..min(lower, next) {
      if share_a_pixel(outlines[upper], outlines[lower]) { result.has((upper, lower)) }
    }
  }

  shared_by_pair(sorted_runs(outlines, start, end), next)
}

spec fn OwnedRun.is_copy_of(self, run: Run) -> Bool {
  @y == run.y and @left == run.left and @right == run.right
}

spec fn OwnedRun.meets(self, other: OwnedRun) -> Bool {
  @y == other.y and @left <= other.right and other.left <= @right
}

spec fn is_in_reading_order(runs: [OwnedRun]) -> Bool {
  every j in 0..runs.size {
    every i in 0..j {
      runs[i].y < runs[j].y or (runs[i].y == runs[j].y and runs[i].left <= runs[j].left)
    }
  }
}

fn owners(a: OwnedRun, b: OwnedRun) -> (Size, Size) {
  (min(a.outline, b.outline), max(a.outline, b.outline))
}

fn sorted_runs(outlines: [Outline], start: Size, end: Size) -> List<OwnedRun> {
  proved require end <= outlines.size
  claim is_in_reading_order(result)
  claim every owned in result {
    start <= owned.outline < end
      and any run in outlines[owned.outline].runs { owned.is_copy_of(run) }
  }

  claim every i in start..end {
    every run in outlines[i].runs {
      any owned in result { owned.outline == i and owned.is_copy_of(run) }
    }
  }

  var runs = List<OwnedRun>()
  for outline in start..end {
    invariant every owned in runs {
      start <= owned.outline < end
        and any run in outlines[owned.outline].runs { owned.is_copy_of(run) }
    }

    invariant every i in start..outline {
      every run in outlines[i].runs {
        any owned in runs { owned.outline == i and owned.is_copy_of(run) }
      }
    }

    for run in outlines[outline].runs {
      runs.push(OwnedRun { y: run.y, left: run.left, right: run.right, outline })
    }
  }

  runs.sort_by_int(run => run.y * (pixels.max_coordinate + 1) + run.left)
  runs
}

spec fn is_meeting(runs: [OwnedRun], pair: (Size, Size)) -> Bool {
  any a in runs {
    any b in runs { a.outline == pair.0 and b.outline == pair.1 and a.meets(b) }
  }
}

spec fn is_noted(shared: Map<(Size, Size), Int>, a: OwnedRun, b: OwnedRun, next: Size) -> Bool {
  if a.meets(b) and owners(a, b).0 < next { shared.has(owners(a, b)) }
}

// Sweeps along each row. It leaves out the pairs whose upper outline is `next` or later, which are
// found with their own slice.
fn shared_by_pair(runs: [OwnedRun], next: Size) -> Map<(Size, Size), Int> {
  proved require is_in_reading_order(runs)
  claim every pair, _ in result { pair.0 < next and is_meeting(runs, pair) }
  claim every j in 0..runs.size {
    every i in 0..j { is_noted(result, runs[i], runs[j], next) }
  }

  var shared = Map<(Size, Size), Int>()
  for index, run in runs {
    invariant every pair, _ in shared { pair.0 < next and is_meeting(runs, pair) }
    invariant every j in 0..runs.size {
      every i in 0..min(j, index) { is_noted(shared, runs[i], runs[j], next) }
    }

    for offset, other in runs[index + 1..] {
      invariant every pair, _ in shared { pair.0 < next and is_meeting(runs, pair) }
      invariant every j in 0..runs.size {
        every i in 0..min(j, index) { is_noted(shared, runs[i], runs[j], next) }
      }

      invariant every j in index + 1..index + 1 + offset { is_noted(shared, run, runs[j], next) }

      if other.y != run.y or other.left > run.right { break }
      pair = owners(run, other)
      if pair.0 < next {
        shared.get_or_insert(pair, 0) += min(run.right, other.right) - other.left + 1
      }
    }
  }

  shared
}

pub fn Overlap.is_link(self) -> Bool { @slices_apart == 1 }

// The linking rule. Two outlines are in the same cell just when a chain of links joins them.
pub spec fn are_cells_of(cells: [Cell], outlines: [Outline]) -> Bool {
  is_partition(cells, outlines) and every cell in cells {
    cuts_no_link(cell.outlines, outlines) and cell.is_connected(outlines)
  }
}

// Whether each outline is in exactly one cell, and each cell has just the pixels of its outlines.
pub spec fn is_partition(cells: [Cell], outlines: [Outline]) -> Bool {
  (every cell in cells { cell.is_made_of(outlines, outlines.size) })
    and every index in 0..outlines.size { cells.count(cell => cell.outlines.has(index)) == 1 }
}

// Whether the cell has one or more of the outlines before `end`, in order, and just their pixels.
pub spec fn Cell.is_made_of(self, outlines: [Outline], end: Int) -> Bool {
  @outlines.size > 0
    and (every index in @outlines { index < end })
    and (every j in 0..@outlines.size {
      every i in 0..j { @outlines[i] < @outlines[j] }
    })
    and @runs == @outlines.flat_map(index => runs_at(outlines, index))
}

spec fn runs_at(outlines: [Outline], index: Size) -> List<Run> {
  if index < outlines.size { outlines[index].runs } else { [] }
}

// Whether outlines that overlap in adjacent slices are both in the group, or both outside it.
pub spec fn cuts_no_link(group: [Size], outlines: [Outline]) -> Bool {
  every upper in 0..outlines.size {
    every lower in 0..outlines.size {
      if are_linked(outlines[upper], outlines[lower]) { group.has(upper) == group.has(lower) }
    }
  }
}

pub spec fn are_linked(upper: Outline, lower: Outline) -> Bool {
  lower.slice == upper.slice + 1 and share_a_pixel(upper, lower)
}

// Whether links hold the cell together, so that any way of dividing it would cut one.
pub spec fn Cell.is_connected(self, outlines: [Outline]) -> Bool {
  every group: List<Size> {
    if cuts_no_link(group, outlines) {
      every a in @outlines {
        every b in @outlines { group.has(a) == group.has(b) }
      }
    }
  }
}

// Returns the cells in the order of their first outlines.
pub fn cells(outlines: [Outline], found: [Overlap]) -> List<Cell> {
  proved require lists_links(found, outlines)
  claim are_cells_of(result, outlines)

  grouped(outlines, roots(outlines, found))
}

pub spec fn lists_links(found: [Overlap], outlines: [Outline]) -> Bool {
  (every overlap in found {
    overlap.upper < outlines.size
      and overlap.lower < outlines.size
      and overlap.is_link() == are_linked(outlines[overlap.upper], outlines[overlap.lower])
  })
    and every upper in 0..outlines.size {
      every lower in 0..outlines.size {
        if are_linked(outlines[upper], outlines[lower]) {
          any overlap in found { overlap.upper == upper and overlap.lower == lower }
        }
      }
    }
}

// Labels each outline with the first outline of its cell.
fn roots(outlines: [Outline], found: [Overlap]) -> List<Size> {
  proved require lists_links(found, outlines)
  claim result.size == outlines.size
  claim every overlap in found {
    if overlap.is_link() { result[overlap.upper] == result[overlap.lower] }
  }

  claim every group: List<Size> {
    if cuts_no_link(group, outlines) {
      every index, root in result { group.has(index) == group.has(root) }
    }
  }

  var linked = graph.UnionFind()
  for done, overlap in found {
    invariant every link in found[..done] {
      if link.is_link() {
        linked.smallest_in_set(link.upper) == linked.smallest_in_set(link.lower)
      }
    }

    invariant every group: List<Size> {
      if cuts_no_link(group, outlines) {
        every index in 0..outlines.size {
          group.has(index) == group.has(linked.smallest_in_set(index))
        }
      }
    }

    if overlap.is_link() { _ = linked.union(overlap.upper, overlap.lower) }
  }

  linked.labels(outlines.size)
}

// Makes a cell of the outlines that have each label.
fn grouped(outlines: [Outline], labels: [Size]) -> List<Cell> {
  proved require labels.size == outlines.size
  claim is_partition(result, outlines)
  claim every cell in result {
    any root: Size { cell.has_all_labeled(root, labels, labels.size) }
  }

  var by_root = Map<Size, Cell>()
  for index, root in labels {
    invariant every i in 0..index { by_root.has(labels[i]) }
    invariant every _, cell in by_root { cell.is_made_of(outlines, index) }
    invariant every key, cell in by_root { cell.has_all_labeled(key, labels, index) }

    edit cell = by_root.get_or_insert(root, Cell { outlines: [], runs: [] })
    cell.outlines.push(index)
    cell.runs.extend(outlines[index].runs)
  }

  by_root.values()
}

spec fn Cell.has_all_labeled(self, root: Size, labels: [Size], end: Int) -> Bool {
  every index in 0..min(end, labels.size) { @outlines.has(index) == (labels[index] == root) }
}
