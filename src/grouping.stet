// Makes cells of the outlines that are linked between adjacent slices, or joined by a ruling.
import graph
import ./links { Overlap }
import ./pixels { Run }
import ./rulings { Rulings, are_about }
import ./specimen { Outline }

// A cell's outlines are in the specimen's order, so the first is where it first appears.
pub data Cell { outlines: List<Size>, runs: List<Run> }

// Two outlines are in the same cell just when a chain of links and joins connects them.
pub spec fn are_cells_of(
  cells: [Cell],
  outlines: [Outline],
  found: [Overlap],
  rulings: Rulings,
) -> Bool {
  is_partition(cells, outlines) and every cell in cells {
    breaks_no_chain(cell.outlines, found, rulings) and cell.is_connected(found, rulings)
  }
}

// Whether each outline is in exactly one cell, and each cell has just the pixels of its outlines.
pub spec fn is_partition(cells: [Cell], outlines: [Outline]) -> Bool {
  (every cell in cells { cell.is_made_of(outlines, outlines.size) })
    and every index in 0..outlines.size { cells.count(cell => cell.outlines.has(index)) == 1 }
}

// The same, except that an outline may be in no cell, as a speck is.
pub spec fn are_disjoint(cells: [Cell], outlines: [Outline]) -> Bool {
  (every cell in cells { cell.is_made_of(outlines, outlines.size) })
    and every index in 0..outlines.size { cells.count(cell => cell.outlines.has(index)) <= 1 }
}

pub spec fn is_in_a_cell(cells: [Cell], index: Int) -> Bool {
  cells.count(cell => cell.outlines.has(index)) > 0
}

// Whether the cell has one or more of the outlines before `end`, in order, and just their pixels.
pub spec fn Cell.is_made_of(self, outlines: [Outline], end: Int) -> Bool {
  @outlines.size > 0
    and (every index in @outlines { index < end })
    and (every j in 0..@outlines.size {
      every i in 0..j { @outlines[i] < @outlines[j] }
    })
    and @runs == @outlines.flat_map(index => runs_at(outlines, index))
}

spec fn runs_at(outlines: [Outline], index: Size) -> List<Run> {
  if index < outlines.size { outlines[index].runs } else { [] }
}

// Whether outlines that are linked or joined are both in the group, or both outside it.
pub spec fn breaks_no_chain(group: [Size], found: [Overlap], rulings: Rulings) -> Bool {
  (every overlap in found {
    if overlap.is_link { group.has(overlap.upper) == group.has(overlap.lower) }
  })
    and every pair, ruling in rulings {
      if ruling is :join { group.has(pair.0) == group.has(pair.1) }
    }
}

// Whether a chain of links and joins connects the outlines, so that parting them would break one.
pub spec fn are_chained(a: Size, b: Size, found: [Overlap], rulings: Rulings) -> Bool {
  every group: List<Size> {
    if breaks_no_chain(group, found, rulings) { group.has(a) == group.has(b) }
  }
}

pub spec fn Cell.is_connected(self, found: [Overlap], rulings: Rulings) -> Bool {
  every a in @outlines {
    every b in @outlines { are_chained(a, b, found, rulings) }
  }
}

// Returns the pairs that are linked or joined.
pub fn bonds(found: [Overlap], rulings: Rulings) -> List<(Size, Size)> {
  found.filter(overlap => overlap.is_link).map(overlap => (overlap.upper, overlap.lower))
    + rulings.filter_map((pair, ruling) => if ruling is :join { pair } else { none })
}

// Returns the cells in the order of their first outlines.
pub fn cells(outlines: [Outline], found: [Overlap], rulings: Rulings = Rulings()) -> List<Cell> {
  proved require every overlap in found { overlap.upper <= overlap.lower < outlines.size }
  proved require are_about(rulings, outlines)
  claim are_cells_of(result, outlines, found, rulings)

  grouped(outlines, roots(outlines.size, bonds(found, rulings)))
}

// Labels each outline with the first outline of its cell.
fn roots(count: Size, pairs: [(Size, Size)]) -> List<Size> {
  proved require every pair in pairs { pair.0 < count and pair.1 < count }
  claim result.size == count
  claim every pair in pairs { result[pair.0] == result[pair.1] }
  claim every group: List<Size> {
    if divides_no_pair(group, pairs) {
      every index, root in result { group.has(index) == group.has(root) }
    }
  }

  var linked = graph.UnionFind()
  for done, (upper, lower) in pairs {
    invariant every pair in pairs[..done] {
      linked.smallest_in_set(pair.0) == linked.smallest_in_set(pair.1)
    }

    invariant every group: List<Size> {
      if divides_no_pair(group, pairs) {
        every index in 0..count { group.has(index) == group.has(linked.smallest_in_set(index)) }
      }
    }

    _ = linked.union(upper, lower)
  }

  linked.labels(count)
}

spec fn divides_no_pair(group: [Size], pairs: [(Size, Size)]) -> Bool {
  every pair in pairs { group.has(pair.0) == group.has(pair.1) }
}

// Makes a cell of the outlines that have each label.
fn grouped(outlines: [Outline], labels: [Size]) -> List<Cell> {
  proved require labels.size == outlines.size
  claim is_partition(result, outlines)
  claim every cell in result {
    any root: Size { cell.has_all_labeled(root, labels, labels.size) }
  }

  var by_root = Map<Size, Cell>()
  for index, root in labels {
    invariant every i in 0..index { by_root.has(labels[i]) }
    invariant every _, cell in by_root { cell.is_made_of(outlines, index) }
    invariant every key, cell in by_root { cell.has_all_labeled(key, labels, index) }

    edit cell = by_root.get_or_insert(root, Cell { outlines: [], runs: [] })
    cell.outlines.push(index)
    cell.runs.extend(outlines[index].runs)
  }

  by_root.values()
}

spec fn Cell.has_all_labeled(self, root: Size, labels: [Size], end: Int) -> Bool {
  every index in 0..min(end, labels.size) { @outlines.has(index) == (labels[index] == root) }
}

pub spec fn are_one_cell(cells: [Cell], a: Size, b: Size) -> Bool {
  any cell in cells { cell.outlines.has(a) and cell.outlines.has(b) }
}

// Returns the index of each outline's cell. The entry for an outline that's in none means nothing.
pub fn cell_indexes(outlines: [Outline], cells: [Cell]) -> List<Size> {
  proved require are_disjoint(cells, outlines)
  claim result.size == outlines.size
  claim every i, home in result {
    if is_in_a_cell(cells, i) {
      home < cells.size and every k, cell in cells { cell.outlines.has(i) == (home == k) }
    }
  }

  // No outline is in two cells, so no entry is written twice.
  prove every i in 0..outlines.size {
    every j, cell in cells {
      every k, other in cells {
        if cell.outlines.has(i) and other.outlines.has(i) { j == k }
      }
    }
  }

  var indexes = List.filled(outlines.size, Size(0))
  for index, cell in cells {
    // The outlines of the cells so far have their entries.
    invariant every i, home in indexes {
      every k in 0..index {
        if cells[k].outlines.has(i) { home == k }
      }
    }

    spec before = indexes
    for done, outline in cell.outlines {
      invariant every i, home in indexes {
        home == if cell.outlines[..done].has(i) { index } else { before[i] }
      }

      indexes[outline] = index
    }
  }

  indexes
}
