// The warning that densities may be too high.
import random
import server/scenarios { run_command }
import ../main { with_tool }
import ./files { box, stack_of }
import ./runs { output_of, printed, rows_under }

const warning = "Densities may be too high. Counted cells in slice 1 or at the image's edge: "

fn total_in(report: Str) -> Int {
  rows_under("Counts per volume", report).last()?.get(1)?.to_int() else panic("it has a total")
}

test "a second line warns of counted cells in slice 1 or at the edge, each once" with scenarios {
  outlines = [
    box("both", 1, (0, 5), (3, 8)),
    box("top", 1, (10, 5), (13, 8)),
    box("side", 3, (36, 5), (39, 8)),
    box("inner", 3, (20, 5), (23, 8)),
    box("far", 1, (0, 30), (3, 33)),
  ]

  with_tool(() => {
    expect run_command("- --y 0-19", input: stack_of(5, outlines, side: 40)) == printed("""
      5 outlines, 5 cells, 4 counted, 0 links to review
      Densities may be too high. Counted cells in slice 1 or at the image's edge: 3

      Counts per volume
      volume  x     y     slices  cells   um3  cells_per_mm3
      d1r1c1  0-39  0-19  1-5         4  4000        1000000
      total                           4  4000        1000000

      Cells
      cell     counted_in  outlines
      both@1   d1r1c1      both@1
      far@1    -           far@1
      top@1    d1r1c1      top@1
      inner@3  d1r1c1      inner@3
      side@3   d1r1c1      side@3

      Borderline decisions
      cell    volume  decision  reason
      both@1  d1r1c1  counted   is in slice 1, with no slice above to check; may be cut off by the image's edge
      top@1   d1r1c1  counted   is in slice 1, with no slice above to check
      side@3  d1r1c1  counted   reaches the accepting right edge; may be cut off by the image's edge

      Ambiguous links
      none
      """)
  })
}

test "the README's look-up slice and margins leave nothing to warn of" with scenarios {
  with_tool(() => {
    expect output_of("--slices 2-4 --x 60-139 --y 60-139")
      .starts_with("7 outlines, 4 cells, 1 counted, 2 links to review\n\nCounts per volume\n")
  })
}

// The image is a block of 20x20 pixels and 5 slices, from inside a tissue of 40x40 and 9. Counting
// that block with the whole tissue in view gives the true figure.
test "an image's count exceeds its tissue's by no more cells than the report warns of" (seed: Int)
    with scenarios {
  var rng = random.new(seed), whole = List<Text>(), imaged = List<Text>()
  density = rng.float()
  for site in 0..25 {
    if not rng.chance(density) { continue }
    left = 8 * (site % 5) + rng.below(4)
    top = 8 * (site / 5) + rng.below(4)
    right = left + rng.below(5)
    bottom = top + rng.below(5)
    from = (max(left, 10) - 10, max(top, 10) - 10)
    to = (min(right, 29) - 10, min(bottom, 29) - 10)
    first = rng.between(1, 7)
    for slice in first..=first + rng.below(3) {
      whole.push(box("{site}", slice, (left, top), (right, bottom)))
      if 3 <= slice <= 7 and from.0 <= to.0 and from.1 <= to.1 {
        imaged.push(box("{site}", slice - 2, from, to))
      }
    }
  }

  frames = "--frame {rng.between(3, 20)}x{rng.between(3, 20)} --depth {rng.between(1, 5)}"
  block = "--x 10-29 --y 10-29 --slices 3-7"
  with_tool(() => {
    truth = run_command("- {frames} {block}", input: stack_of(9, whole, side: 40)).stdout
    report = run_command("- {frames}", input: stack_of(5, imaged)).stdout
    warned_of = report.lines()[1].strip_prefix(warning)?.to_int() else 0
    expect total_in(truth) <= total_in(report) <= total_in(truth) + warned_of
  })
}
