// --min-pixels, and the specks that it leaves out.
import server/scenarios { run_command }
import ../main { with_tool }
import ./files { box, dot, polygon, stack_of }
import ./runs { printed, run_with_rulings }

// A cell that narrows to one pixel in its middle slice.
fn hourglass() -> Text {
  stack_of(5, [box("a", 2, (2, 2), (6, 6)), dot("waist", 3, (4, 4)), box("b", 4, (2, 2), (6, 6))])
}

test "specks make no cell, and are listed by slice and then by id" with scenarios {
  input = stack_of(5, [
    box("a", 2, (2, 2), (6, 6)),
    box("a", 3, (2, 2), (6, 6)),
    box("z", 2, (12, 12), (13, 13)),
    dot("dust", 4, (16, 3)),
    dot("b", 2, (16, 16)),
  ])

  with_tool(() => {
    expect run_command("- --min-pixels 5", input: input) == printed("""
      5 outlines, 1 cell, 1 counted, 0 links to review, 3 specks left out

      Counts per volume
      volume  x     y     slices  cells   um3  cells_per_mm3
      d1r1c1  0-19  0-19  1-5         1  2000         500000
      total                           1  2000         500000

      Cells
      cell  counted_in  outlines
      a@2   d1r1c1      a@2 a@3

      Borderline decisions
      none

      Ambiguous links
      none

      Specks
      outline  pixels
      b@2      1
      z@2      4
      dust@4   1
      """)
  })
}

test "an outline is measured by the pixels that it covers, and one with exactly N is kept"
    with scenarios {
  input = stack_of(5, [
    box("six", 2, (2, 2), (4, 3)),
    box("five", 2, (10, 2), (14, 2)),
    `{"id": "tri", "slice": 4, "points": [[2, 10], [4, 10], [2, 12]]}`,
    `{"id": "slant", "slice": 4, "points": [[10, 10], [14, 14]]}`,
  ])

  with_tool(() => {
    expect run_command("- --min-pixels 6", input: input) == printed("""
      4 outlines, 2 cells, 2 counted, 0 links to review, 2 specks left out

      Counts per volume
      volume  x     y     slices  cells   um3  cells_per_mm3
      d1r1c1  0-19  0-19  1-5         2  2000        1000000
      total                           2  2000        1000000

      Cells
      cell   counted_in  outlines
      six@2  d1r1c1      six@2
      tri@4  d1r1c1      tri@4

      Borderline decisions
      none

      Ambiguous links
      none

      Specks
      outline  pixels
      five@2   5
      slant@4  5
      """)
  })
}

test "an outline that goes around twice, crosses itself or curls is measured by what it covers"
    with scenarios {
  input = stack_of(5, [
    polygon("twice", 2, [(2, 2), (6, 2), (6, 6), (2, 6), (2, 2), (6, 2), (6, 6), (2, 6)]),
    polygon("bow", 2, [(10, 2), (14, 6), (14, 2), (10, 6)]),
    polygon("cup", 2, [(2, 10), (3, 10), (3, 13), (7, 13), (7, 10), (8, 10), (8, 14), (2, 14)]),
  ])

  with_tool(() => {
    expect run_command("- --min-pixels 26", input: input) == printed("""
      3 outlines, 1 cell, 1 counted, 0 links to review, 2 specks left out

      Counts per volume
      volume  x     y     slices  cells   um3  cells_per_mm3
      d1r1c1  0-19  0-19  1-5         1  2000         500000
      total                           1  2000         500000

      Cells
      cell   counted_in  outlines
      cup@2  d1r1c1      cup@2

      Borderline decisions
      none

      Ambiguous links
      none

      Specks
      outline  pixels
      bow@2    17
      twice@2  25
      """)
  })
}

test "outlines are measured whole, and specks are listed, wherever the frames lie" with scenarios {
  input = stack_of(5, [
    box("big", 2, (9, 3), (13, 6)),
    box("mote", 3, (9, 8), (10, 8)),
    dot("far", 2, (3, 17)),
  ])

  with_tool(() => {
    expect run_command("- --frame 10x10 --y 0-9 --min-pixels 10", input: input) == printed("""
      3 outlines, 1 cell, 1 counted, 0 links to review, 2 specks left out

      Counts per volume
      volume  x      y    slices  cells   um3  cells_per_mm3
      d1r1c1  0-9    0-9  1-5         1   500        2000000
      d1r1c2  10-19  0-9  1-5         0   500              0
      total                           1  1000        1000000

      Cells
      cell   counted_in  outlines
      big@2  d1r1c1      big@2

      Borderline decisions
      cell   volume  decision  reason
      big@2  d1r1c1  counted   reaches the accepting right edge
      big@2  d1r1c2  rejected  touches the forbidden line's left edge at (9, 3) in slice 2

      Ambiguous links
      none

      Specks
      outline  pixels
      far@2    1
      mote@3   2
      """)
  })
}

test "specks raise no doubt, and don't add up to a cell" with scenarios {
  input = stack_of(5, [
    box("a", 2, (2, 2), (8, 8)),
    box("a", 3, (2, 2), (6, 6)),
    dot("inner", 2, (8, 8)),
    dot("under", 5, (3, 3)),
    box("p", 2, (12, 12), (13, 13)),
    box("p", 3, (12, 12), (13, 13)),
  ])

  with_tool(() => {
    expect run_command("- --min-pixels 5", input: input) == printed("""
      6 outlines, 1 cell, 1 counted, 0 links to review, 4 specks left out

      Counts per volume
      volume  x     y     slices  cells   um3  cells_per_mm3
      d1r1c1  0-19  0-19  1-5         1  2000         500000
      total                           1  2000         500000

      Cells
      cell  counted_in  outlines
      a@2   d1r1c1      a@2 a@3

      Borderline decisions
      none

      Ambiguous links
      none

      Specks
      outline  pixels
      inner@2  1
      p@2      4
      p@3      4
      under@5  1
      """)
  })
}

test "--min-pixels 1 leaves nothing out, and says so" with scenarios {
  with_tool(() => {
    expect run_command("- --min-pixels 1", input: stack_of(5, [dot("dot", 3, (5, 5))]))
      == printed("""
        1 outline, 1 cell, 1 counted, 0 links to review, 0 specks left out

        Counts per volume
        volume  x     y     slices  cells   um3  cells_per_mm3
        d1r1c1  0-19  0-19  1-5         1  2000         500000
        total                           1  2000         500000

        Cells
        cell   counted_in  outlines
        dot@3  d1r1c1      dot@3

        Borderline decisions
        none

        Ambiguous links
        none

        Specks
        none
        """)
  })
}

test "Specks comes before Rulings" with scenarios {
  input = stack_of(5, [
    box("a", 2, (2, 2), (6, 6)),
    box("b", 4, (2, 2), (6, 6)),
    dot("dust", 1, (15, 15)),
  ])

  answers = `{"join": [["a@2", "b@4"]]}`
  with_tool(() => {
    expect run_with_rulings("--overlap 50 --min-pixels 2", input, answers) == printed("""
      3 outlines, 1 cell, 1 counted, 0 links to review, 1 speck left out

      Counts per volume
      volume  x     y     slices  cells   um3  cells_per_mm3
      d1r1c1  0-19  0-19  1-5         1  2000         500000
      total                           1  2000         500000

      Cells
      cell  counted_in  outlines
      a@2   d1r1c1      a@2 b@4

      Borderline decisions
      none

      Ambiguous links
      none

      Specks
      outline  pixels
      dust@1   1

      Rulings
      first  second  ruling
      a@2    b@4     join
      """)
  })
}

test "a cell with a narrow waist is counted once, and a stack of dust is left out" with scenarios {
  outlines = [
    box("a", 2, (5, 5), (10, 10)),
    box("a", 3, (7, 7), (8, 8)),
    box("a", 4, (7, 7), (8, 8)),
    box("a", 5, (5, 5), (10, 10)),
    box("dust", 2, (30, 30), (31, 31)),
    box("dust", 3, (30, 30), (31, 31)),
  ]

  with_tool(() => {
    expect run_command("- --min-pixels 5", input: stack_of(5, outlines, side: 40)) == printed("""
      6 outlines, 1 cell, 1 counted, 0 links to review, 2 specks left out

      Counts per volume
      volume  x     y     slices  cells   um3  cells_per_mm3
      d1r1c1  0-39  0-39  1-5         1  8000         125000
      total                           1  8000         125000

      Cells
      cell  counted_in  outlines
      a@2   d1r1c1      a@2 a@3 a@4 a@5

      Borderline decisions
      none

      Ambiguous links
      none

      Specks
      outline  pixels
      dust@2   4
      dust@3   4
      """)
  })
}

test "a join of a cell's own small outline changes nothing" with scenarios {
  with_tool(() => {
    report =
      run_with_rulings("--min-pixels 2", hourglass(), `{"join": [["a@2", "waist@3"]]}`).stdout
    expect report.starts_with(
      "3 outlines, 1 cell, 1 counted, 0 links to review, 0 specks left out\n"
    )
    expect report.contains("a@2   d1r1c1      a@2 waist@3 b@4\n")
    expect report.ends_with(
      "Specks\nnone\n\nRulings\nfirst  second   ruling\na@2    waist@3  join\n"
    )
  })
}

test "a cut may name a speck, and a chain runs through a small outline as through any other"
    with scenarios {
  answers = `{"cut": [["a@2", "b@4"], ["a@2", "waist@3"], ["waist@3", "b@4"]]}`
  across = `{"cut": [["a@2", "b@4"]]}`
  with_tool(() => {
    expect run_with_rulings("", hourglass(), across).exit_code == 1
    expect run_with_rulings("--min-pixels 2", hourglass(), across)
      == run_with_rulings("", hourglass(), across)
    expect run_with_rulings("--min-pixels 2", hourglass(), answers).stdout.ends_with("""
      Specks
      outline  pixels
      waist@3  1

      Rulings
      first    second   ruling
      a@2      waist@3  cut
      a@2      b@4      cut
      waist@3  b@4      cut

      """)
  })
}

test "a small tip shows where a cell began, a join keeps its cell, and a cut keeps nothing"
    with scenarios {
  outlines = [
    box("a", 1, (7, 7), (8, 8)),
    box("a", 2, (5, 5), (10, 10)),
    dot("j", 2, (20, 5)),
    dot("j", 4, (20, 5)),
    dot("k", 5, (20, 5)),
    box("b", 3, (20, 20), (25, 25)),
    dot("dust", 4, (22, 22)),
  ]

  input = stack_of(5, outlines, side: 40)
  answers = `{"join": [["j@2", "j@4"]], "cut": [["b@3", "dust@4"]]}`
  with_tool(() => {
    expect run_with_rulings("--slices 2-5 --min-pixels 5", input, answers) == printed("""
      7 outlines, 3 cells, 2 counted, 0 links to review, 1 speck left out

      Counts per volume
      volume  x     y     slices  cells   um3  cells_per_mm3
      d1r1c1  0-39  0-39  2-5         2  6400         312500
      total                           2  6400         312500

      Cells
      cell  counted_in  outlines
      a@1   -           a@1 a@2
      j@2   d1r1c1      j@2 j@4 k@5
      b@3   d1r1c1      b@3

      Borderline decisions
      cell  volume  decision  reason
      a@1   d1r1c1  rejected  first appears in slice 1, above these slices

      Ambiguous links
      none

      Specks
      outline  pixels
      dust@4   1

      Rulings
      first  second  ruling
      j@2    j@4     join
      b@3    dust@4  cut
      """)
  })
}
