// Refuses a cut whose outlines are still one cell, and says what holds them together.
import graph
import ./grouping { Cell, are_one_cell }
import ./input { Invalid }
import ./links { Overlap }
import ./rulings { Rulings, are_about }
import ./specimen { Outline }

// Whether a chain of links and joins connects two outlines that are cut.
pub spec fn are_contradicted(found: [Overlap], rulings: Rulings) -> Bool {
  any pair, ruling in rulings {
    ruling is :cut and grouping.are_chained(pair.0, pair.1, found, rulings)
  }
}

pub fn check(outlines: [Outline], found: [Overlap], rulings: Rulings, cells: [Cell]) {
  proved require are_about(rulings, outlines),
    grouping.are_cells_of(cells, outlines, found, rulings)
  claim fails == are_contradicted(found, rulings)
  claim if succeeds {
    every pair, ruling in rulings { are_one_cell(cells, pair.0, pair.1) == (ruling is :join) }
  }

  cell_of = grouping.cell_indexes(outlines, cells)
  prove every pair, _ in rulings {
    are_one_cell(cells, pair.0, pair.1) == grouping.are_chained(pair.0, pair.1, found, rulings)
      and are_one_cell(cells, pair.0, pair.1) == (cell_of[pair.0] == cell_of[pair.1])
  } by {
    // If they're in different cells, the first one's cell parts them and breaks no chain.
    prove cells[cell_of[pair.0]].outlines.has(pair.0)
  }

  broken = rulings.filter_map((pair, ruling) => {
    if ruling is :cut and cell_of[pair.0] == cell_of[pair.1] { pair } else { none }
  })

  (first, second) = broken.min() else return
  chain = shortest_chain(outlines.size, grouping.bonds(found, rulings), first, second)
  names = chain.map(index => outlines[index].name())
  cut = "{outlines[first].name()} and {outlines[second].name()}"
  fail Invalid { message: "rulings: {cut} are cut, but are still one cell: {names.join(" - ")}" }
}

fn shortest_chain(count: Size, bonds: [(Size, Size)], from: Size, to: Size) -> List<Int> {
  edges: List<(Int, Int)> = bonds.flat_map(((a, b)) => [(Int(a), Int(b)), (Int(b), Int(a))])
  neighbors = graph.Graph.from_edges(count, edges) else panic("there are under 2^29 links")
  neighbors.shortest_path(from, outline => outline == to) else panic("they're one cell")
}
