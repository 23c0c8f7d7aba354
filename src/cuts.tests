import ./crowds { Crowd }
import ./link_model { is_linked_or_joined, model_labels }
import ./links { Linking }
import ./pipeline { cells_of, overlaps_of }
import ./sketches { rectangle }

fn refusal(outlines: [Outline], linking: Linking) -> Text? {
  found = overlaps_of(outlines, linking)
  cells = cells_of(outlines, linking)
  check(outlines, found, linking.rulings, cells) catch e { return e.message }
  none
}

test "a ring is refused with one link cut, and falls apart with two" {
  ring = [
    rectangle("top", 2, (2, 2), (12, 6)),
    rectangle("left", 3, (2, 2), (5, 6)),
    rectangle("right", 3, (9, 2), (12, 6)),
    rectangle("base", 4, (2, 2), (12, 6)),
  ]

  expect refusal(ring, Linking { rulings: Map.of_pairs([((0, 2), :cut)]) })
    == "rulings: top@2 and right@3 are cut, but are still one cell: top@2 - left@3 - base@4 - right@3"
  expect refusal(ring, Linking { rulings: Map.of_pairs([((0, 2), :cut), ((2, 3), :cut)]) }) is none
}

test "a chain takes a join where that's shorter" {
  stack = List.filled_by(6, index => rectangle("a", index + 1, (0, 0), (1, 1)))
  expect refusal(stack, Linking { rulings: Map.of_pairs([((0, 5), :cut), ((1, 4), :join)]) })
    == "rulings: a@1 and a@6 are cut, but are still one cell: a@1 - a@2 - a@5 - a@6"
}

// How many links and joins the shortest chain has.
fn model_distance(outlines: [Outline], from: Size, to: Size, linking: Linking) -> Int {
  var reached: List<Size> = [from], distance = 0
  while not reached.has(to) {
    for near in copy reached {
      for other in 0..outlines.size {
        if is_linked_or_joined(outlines, near, other, linking) { _ = reached.push_unique(other) }
      }
    }

    distance += 1
  }

  distance
}

// Withdraws each cut that's refused, until the rest are accepted.
test "just the cuts that don't hold are refused, in order, each with a shortest chain" (seed: Int) {
  outlines = Crowd(seed).outlines()
  var linking = Crowd(seed).linking(seed)
  labels = model_labels(outlines, linking)
  for (first, second) in linking.rulings.keys().sorted() {
    if linking.rulings.get((first, second)) == :join or labels[first] != labels[second] { continue }
    message = refusal(outlines, linking) else panic("the cut doesn't hold")
    chain = message.cut_last(':').1?.trim().split_text(" - ").map(name => {
      outlines.find_where(outline => outline.name() == name) else panic("it names an outline")
    }) else panic("it ends with a chain")

    expect chain.first() == first and chain.last() == second
    expect chain.size == model_distance(outlines, first, second, linking) + 1
    for i in 1..chain.size {
      expect is_linked_or_joined(outlines, chain[i - 1], chain[i], linking)
    }

    // That can restore a link, but only within a cell.
    _ = linking.rulings.swap_remove((first, second))
  }

  expect refusal(outlines, linking) is none
}
