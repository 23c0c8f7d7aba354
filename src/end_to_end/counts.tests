// Frames, the counts and densities in them, and the reasons for borderline decisions.
import server/scenarios { run_command }
import ../link_model { model_labels }
import ../main { with_tool }
import ../sketches { Sketch, outlines_of }
import ./files { box, polygon, stack_of, tissue }
import ./runs { output_of, printed }

const readme: [u8] = embed "../../README.md"

type Side = Int where 1 <= it <= 13

test "with no options, one volume counts every cell" with scenarios {
  with_tool(() => {
    expect output_of("").starts_with("""
      7 outlines, 4 cells, 4 counted, 2 links to review
      Densities may be too high. Counted cells in slice 1 or at the image's edge: 1

      Counts per volume
      volume  x      y      slices  cells    um3  cells_per_mm3
      d1r1c1  0-199  0-199  1-4         4  80000          50000
      total                             4  80000          50000
      """)

    expect run_command("-", input: tissue.utf8_lossy()) == run_command("tissue.json")
  })
}

test "the README's first count prints the report that it shows" with scenarios {
  with_tool(() => {
    indented =
      output_of("--frame 100x100").lines().map(line => if line == "" { "" } else { "    {line}" })
    expect readme.utf8_lossy().contains(indented.join("\n"))
  })
}

test "a frame that's cut short has a smaller volume" with scenarios {
  with_tool(() => {
    expect output_of("--frame 150x200 --depth 3").contains("""
      d1r1c1  0-149    0-199  1-3         4  45000        88888.9
      d1r1c2  150-199  0-199  1-3         0  15000              0
      d2r1c1  0-149    0-199  4           0  15000              0
      d2r1c2  150-199  0-199  4           0   5000              0
      total                               4  80000          50000
      """)
  })
}

test "spaced frames below a look-up slice count only their sample" with scenarios {
  with_tool(() => {
    expect output_of("--frame 50x40 --step 120x130 --x 10-199 --y 20-199 --slices 2-3").contains("""
      d1r1c1  10-59    20-59    2-3         1  2000         500000
      d1r1c2  130-179  20-59    2-3         0  2000              0
      d1r2c1  10-59    150-189  2-3         0  2000              0
      d1r2c2  130-179  150-189  2-3         0  2000              0
      total                                 1  8000         125000
      """)
  })
}

test "a range can be a single number" with scenarios {
  with_tool(() => {
    expect output_of("--slices 2").starts_with("7 outlines, 4 cells, 3 counted")
    expect output_of("--slices 2") == output_of("--slices 2-2")
  })
}

test "spaced frames count no cell in a gap, nor one that reaches in from it" with scenarios {
  input = stack_of(5, [
    box("in", 2, (2, 2), (5, 5)),
    box("gap", 2, (10, 2), (13, 5)),
    box("across", 2, (15, 8), (18, 10)),
    box("narrow", 2, (18, 13), (18, 16)),
  ])

  with_tool(() => {
    expect run_command("- --frame 8x20 --step 18x20", input: input) == printed("""
      4 outlines, 4 cells, 2 counted, 0 links to review

      Counts per volume
      volume  x      y     slices  cells   um3  cells_per_mm3
      d1r1c1  0-7    0-19  1-5         1   800        1250000
      d1r1c2  18-19  0-19  1-5         1   200        5000000
      total                            2  1000        2000000

      Cells
      cell      counted_in  outlines
      across@2  -           across@2
      gap@2     -           gap@2
      in@2      d1r1c1      in@2
      narrow@2  d1r1c2      narrow@2

      Borderline decisions
      cell      volume  decision  reason
      across@2  d1r1c2  rejected  touches the forbidden line's left edge at (17, 8) in slice 2

      Ambiguous links
      none
      """)
  })
}

test "each cell is listed with its outlines, and the volume that counts it" with scenarios {
  with_tool(() => {
    expect output_of("--frame 100x100 --depth 1 --slices 2-4").contains("""
      Cells
      cell     counted_in  outlines
      fork@1   -           fork@1 left@2 right@2
      hook@2   d1r1c1      hook@2
      round@2  d1r1c1      round@2 round@3
      wide@2   d1r1c1      wide@2
      """)
  })
}

test "each borderline decision has its reason" with scenarios {
  with_tool(() => {
    expect output_of("--frame 100x100").contains("""
      Borderline decisions
      cell    volume  decision  reason
      fork@1  d1r2c2  counted   is in slice 1, with no slice above to check
      hook@2  d1r1c1  counted   reaches the accepting right edge
      hook@2  d1r1c2  rejected  touches the forbidden line's left edge at (99, 72) in slice 2
      hook@2  d1r2c2  rejected  touches the forbidden line's upward extension at (99, 72) in slice 2
      wide@2  d1r1c1  counted   reaches the accepting right edge
      wide@2  d1r1c2  rejected  touches the forbidden line's left edge at (99, 14) in slice 2
      """)

    expect output_of("--x 0-70").contains("Borderline decisions\nnone\n")
  })
}

test "a cell across the bottom edge, or across a corner, is counted by one frame" with scenarios {
  input = stack_of(5, [box("low", 2, (3, 8), (6, 12)), box("corner", 5, (8, 8), (12, 12))])

  with_tool(() => {
    expect run_command("- --frame 10x10", input: input) == printed("""
      2 outlines, 2 cells, 2 counted, 0 links to review

      Counts per volume
      volume  x      y      slices  cells   um3  cells_per_mm3
      d1r1c1  0-9    0-9    1-5         0   500              0
      d1r1c2  10-19  0-9    1-5         0   500              0
      d1r2c1  0-9    10-19  1-5         2   500        4000000
      d1r2c2  10-19  10-19  1-5         0   500              0
      total                             2  2000        1000000

      Cells
      cell      counted_in  outlines
      low@2     d1r2c1      low@2
      corner@5  d1r2c1      corner@5

      Borderline decisions
      cell      volume  decision  reason
      low@2     d1r1c1  rejected  touches the forbidden line's bottom edge at (3, 10) in slice 2
      low@2     d1r2c1  counted   reaches the accepting top edge
      corner@5  d1r1c1  rejected  touches the forbidden line's bottom edge at (8, 10) in slice 5
      corner@5  d1r1c2  rejected  touches the forbidden line's left edge at (9, 8) in slice 5
      corner@5  d1r2c1  counted   reaches the accepting top edge; reaches the accepting right edge
      corner@5  d1r2c2  rejected  touches the forbidden line's left edge at (9, 10) in slice 5

      Ambiguous links
      none
      """)
  })
}

test "the line's extensions reject a hook and a curl" with scenarios {
  input = stack_of(5, [
    polygon("hook", 2, [(14, 12), (14, 5), (7, 5), (14, 5)]),
    polygon("curl", 5, [(7, 5), (14, 5), (14, 14), (7, 14), (14, 14), (14, 5)]),
  ])

  with_tool(() => {
    expect run_command("- --frame 10x10", input: input) == printed("""
      2 outlines, 2 cells, 2 counted, 0 links to review

      Counts per volume
      volume  x      y      slices  cells   um3  cells_per_mm3
      d1r1c1  0-9    0-9    1-5         1   500        2000000
      d1r1c2  10-19  0-9    1-5         0   500              0
      d1r2c1  0-9    10-19  1-5         1   500        2000000
      d1r2c2  10-19  10-19  1-5         0   500              0
      total                             2  2000        1000000

      Cells
      cell    counted_in  outlines
      hook@2  d1r1c1      hook@2
      curl@5  d1r2c1      curl@5

      Borderline decisions
      cell    volume  decision  reason
      hook@2  d1r1c1  counted   reaches the accepting right edge
      hook@2  d1r1c2  rejected  touches the forbidden line's left edge at (9, 5) in slice 2
      hook@2  d1r2c2  rejected  touches the forbidden line's upward extension at (9, 5) in slice 2
      curl@5  d1r1c1  rejected  touches the forbidden line's downward extension at (9, 14) in slice 5
      curl@5  d1r1c2  rejected  touches the forbidden line's left edge at (9, 5) in slice 5
      curl@5  d1r2c1  counted   reaches the accepting right edge
      curl@5  d1r2c2  rejected  touches the forbidden line's left edge at (9, 14) in slice 5

      Ambiguous links
      none
      """)
  })
}

test "lobes that only meet in a deeper volume are counted once" with scenarios {
  input = stack_of(4, [
    box("left", 2, (2, 5), (4, 7)),
    box("right", 2, (13, 5), (15, 7)),
    box("base", 3, (2, 5), (15, 7)),
  ])

  with_tool(() => {
    expect run_command("- --frame 10x20 --depth 2", input: input) == printed("""
      3 outlines, 1 cell, 1 counted, 2 links to review

      Counts per volume
      volume  x      y     slices  cells   um3  cells_per_mm3
      d1r1c1  0-9    0-19  1-2         1   400        2500000
      d1r1c2  10-19  0-19  1-2         0   400              0
      d2r1c1  0-9    0-19  3-4         0   400              0
      d2r1c2  10-19  0-19  3-4         0   400              0
      total                            1  1600         625000

      Cells
      cell    counted_in  outlines
      left@2  d1r1c1      left@2 right@2 base@3

      Borderline decisions
      cell    volume  decision  reason
      left@2  d1r1c1  counted   first appears here, and goes on below these slices
      left@2  d1r1c2  rejected  has a lobe beyond the forbidden line, at (2, 5) in slice 2
      left@2  d2r1c1  rejected  first appears in slice 2, above these slices
      left@2  d2r1c2  rejected  first appears in slice 2, above these slices

      Ambiguous links
      first    second  shared_pixels  treated_as  reason
      left@2   base@3  9              one cell    the second overlaps several outlines above
      right@2  base@3  9              one cell    the second overlaps several outlines above
      """)
  })
}

test "a cell in the far corner of the largest image is linked, and counted once" with scenarios {
  input = `{"image": {"width": 100000000, "height": 100000000, "slices": 100000000,`
    + `"pixel_um": 1000000, "slice_um": 1000000}, "outlines": [`
    + `{"id": "a", "slice": 99999999, "points": [[99999998, 99999999], [99999999, 99999999]]},`
    + `{"id": "b", "slice": 100000000, "points": [[99999999, 99999999]]}]}`
  with_tool(() => {
    report = run_command("- --frame 99999999x100000000 --depth 99999999", input: input).stdout
    expect report.starts_with("2 outlines, 1 cell, 1 counted, 0 links to review")
    expect report.contains("a@99999999  d1r1c1      a@99999999 b@100000000\n")
  })
}

test "any tiling prints counts that add up to the model's cells, in any order of outlines" (
  sketches: List<Sketch>,
  width: Side,
  height: Side,
  depth: Side,
) with scenarios {
  var outlines = List<Text>()
  for index, sketch in sketches.first_items(8) {
    points = sketch.points().map(((x, y)) => (Int(x), Int(y)))
    outlines.push(polygon("{index}", sketch.slice, points))
  }

  command = "- --frame {width}x{height} --depth {depth}"
  with_tool(() => {
    report = run_command(command, input: stack_of(4, outlines, side: 12)).stdout
    expect report == run_command(command, input: stack_of(4, outlines.reversed(), side: 12)).stdout
    volumes = report.lines().filter(line => line.starts_with("d"))
    expect volumes.size == 12.ceil_div(width) * 12.ceil_div(height) * 4.ceil_div(depth)
    expect volumes.sum(line => line.words().get(4)?.to_int() else panic("a volume has a count"))
      == Set.of(model_labels(outlines_of(sketches))).size
  })
}
