// Frames, the counts and densities in them, and the reasons for borderline decisions.
import server/scenarios { run_command }
import ../main { with_tool }
import ../sketches { Sketch, model_labels, outlines_of }
import ./files { stack_of, tissue }
import ./runs { output_of }

type Side = Int where 1 <= it <= 13

test "with no options, one volume counts every cell" with scenarios {
  with_tool(() => {
    expect output_of("").starts_with("""
      7 outlines, 4 cells, 4 counted, 2 links to review
      Densities may be too high. Counted cells in slice 1 or at the image's edge: 1

      Counts per volume
      volume  x      y      slices  cells    um3  cells_per_mm3
      d1r1c1  0-199  0-199  1-4         4  80000          50000
      total                             4  80000          50000
      """)

    expect run_command("-", input: tissue.utf8_lossy()) == run_command("tissue.json")
  })
}

test "a frame that's cut short has a smaller volume" with scenarios {
  with_tool(() => {
    expect output_of("--frame 150x200 --depth 3").contains("""
      d1r1c1  0-149    0-199  1-3         4  45000        88888.9
      d1r1c2  150-199  0-199  1-3         0  15000              0
      d2r1c1  0-149    0-199  4           0  15000              0
      d2r1c2  150-199  0-199  4           0   5000              0
      total                               4  80000          50000
      """)
  })
}

test "spaced frames below a look-up slice count only their sample" with scenarios {
  with_tool(() => {
    expect output_of("--frame 50x40 --step 120x130 --x 10-199 --y 20-199 --slices 2-3").contains("""
      d1r1c1  10-59    20-59    2-3         1  2000         500000
      d1r1c2  130-179  20-59    2-3         0  2000              0
      d1r2c1  10-59    150-189  2-3         0  2000              0
      d1r2c2  130-179  150-189  2-3         0  2000              0
      total                                 1  8000         125000
      """)
  })
}

test "a range can be a single number" with scenarios {
  with_tool(() => {
    expect output_of("--slices 2").starts_with("7 outlines, 4 cells, 3 counted")
    expect output_of("--slices 2") == output_of("--slices 2-2")
  })
}

test "each cell is listed with its outlines, and the volume that counts it" with scenarios {
  with_tool(() => {
    expect output_of("--frame 100x100 --depth 1 --slices 2-4").contains("""
      Cells
      cell     counted_in  outlines
      fork@1   -           fork@1 left@2 right@2
      hook@2   d1r1c1      hook@2
      round@2  d1r1c1      round@2 round@3
      wide@2   d1r1c1      wide@2
      """)
  })
}

test "each borderline decision has its reason" with scenarios {
  with_tool(() => {
    expect output_of("--frame 100x100").contains("""
      Borderline decisions
      cell    volume  decision  reason
      fork@1  d1r2c2  counted   is in slice 1, with no slice above to check
      hook@2  d1r1c1  counted   reaches the accepting right edge
      hook@2  d1r1c2  rejected  touches the forbidden line's left edge at (99, 72) in slice 2
      hook@2  d1r2c2  rejected  touches the forbidden line's upward extension at (99, 72) in slice 2
      wide@2  d1r1c1  counted   reaches the accepting right edge
      wide@2  d1r1c2  rejected  touches the forbidden line's left edge at (99, 14) in slice 2
      """)

    expect output_of("--x 0-70").contains("Borderline decisions\nnone\n")
  })
}

test "a cell in the far corner of the largest image is linked, and counted once" with scenarios {
  input = `{"image": {"width": 100000000, "height": 100000000, "slices": 100000000,`
    + `"pixel_um": 1000000, "slice_um": 1000000}, "outlines": [`
    + `{"id": "a", "slice": 99999999, "points": [[99999998, 99999999], [99999999, 99999999]]},`
    + `{"id": "b", "slice": 100000000, "points": [[99999999, 99999999]]}]}`
  with_tool(() => {
    report = run_command("- --frame 99999999x100000000 --depth 99999999", input: input).stdout
    expect report.starts_with("2 outlines, 1 cell, 1 counted, 0 links to review")
    expect report.contains("a@99999999  d1r1c1      a@99999999 b@100000000\n")
  })
}

test "any tiling prints counts that add up to the model's cells, in any order of outlines" (
  sketches: List<Sketch>,
  width: Side,
  height: Side,
  depth: Side,
) with scenarios {
  var outlines = List<Text>()
  for index, sketch in sketches.first_items(8) {
    points = sketch.points().map(((x, y)) => "[{x}, {y}]").join(", ")
    outlines.push("\{\"id\": \"{index}\", \"slice\": {sketch.slice}, \"points\": [{points}]}")
  }

  command = "- --frame {width}x{height} --depth {depth}"
  with_tool(() => {
    report = run_command(command, input: stack_of(4, outlines, side: 12)).stdout
    expect report == run_command(command, input: stack_of(4, outlines.reversed(), side: 12)).stdout
    volumes = report.lines().filter(line => line.starts_with("d"))
    expect volumes.size == 12.ceil_div(width) * 12.ceil_div(height) * 4.ceil_div(depth)
    expect volumes.sum(line => line.words().get(4)?.to_int() else panic("a volume has a count"))
      == Set.of(model_labels(outlines_of(sketches))).size
  })
}
