// --rulings. Those that are refused are in refusals.tests.
import server/scenarios
import ../main { with_tool }
import ./files { box, fork, stack_of, tissue }
import ./runs { output_of, printed, run_with_rulings }

test "a cell that's joined across a missing slice is counted once" with scenarios {
  input = stack_of(4, [
    box("a", 2, (2, 2), (6, 6)),
    box("b", 4, (2, 2), (6, 6)),
    box("c", 2, (10, 10), (14, 14)),
    box("d", 4, (10, 10), (14, 14)),
  ])

  answers = `{"join": [["b@4", "a@2"], ["a@2", "b@4"]]}`
  with_tool(() => {
    expect run_with_rulings("--depth 2", input, answers) == printed("""
      4 outlines, 3 cells, 3 counted, 1 link to review

      Counts per volume
      volume  x     y     slices  cells   um3  cells_per_mm3
      d1r1c1  0-19  0-19  1-2         2   800        2500000
      d2r1c1  0-19  0-19  3-4         1   800        1250000
      total                           3  1600        1875000

      Cells
      cell  counted_in  outlines
      a@2   d1r1c1      a@2 b@4
      c@2   d1r1c1      c@2
      d@4   d2r1c1      d@4

      Borderline decisions
      cell  volume  decision  reason
      a@2   d1r1c1  counted   first appears here, and goes on below these slices
      a@2   d2r1c1  rejected  first appears in slice 2, above these slices

      Ambiguous links
      first  second  shared_pixels  treated_as  reason
      c@2    d@4     25             two cells   may be one cell with a slice missing

      Rulings
      first  second  ruling
      a@2    b@4     join
      """)
  })
}

test "an arm that's cut from a fork is a cell that first appears lower down" with scenarios {
  answers = `{"cut": [["top@2", "right@3"]]}`
  with_tool(() => {
    expect run_with_rulings("--slices 3-4", stack_of(4, fork()), answers) == printed("""
      3 outlines, 2 cells, 1 counted, 0 links to review

      Counts per volume
      volume  x     y     slices  cells  um3  cells_per_mm3
      d1r1c1  0-19  0-19  3-4         1  800        1250000
      total                           1  800        1250000

      Cells
      cell     counted_in  outlines
      top@2    -           top@2 left@3
      right@3  d1r1c1      right@3

      Borderline decisions
      cell   volume  decision  reason
      top@2  d1r1c1  rejected  first appears in slice 2, above these slices

      Ambiguous links
      none

      Rulings
      first  second   ruling
      top@2  right@3  cut
      """)
  })
}

test "rulings work together with --overlap and frames" with scenarios {
  input = stack_of(5, [
    box("n@1", 2, (9, 4), (12, 4)),
    box("p", 2, (14, 3), (16, 5)),
    box("q", 3, (16, 5), (18, 7)),
    box("r", 2, (12, 12), (14, 14)),
    box("s", 4, (12, 12), (14, 14)),
  ])

  answers = `{"cut": [["s@4", "r@2"]], "join": [["q@3", "p@2"], ["p@2", "n@1@2"]]}`
  with_tool(() => {
    expect run_with_rulings("--frame 10x20 --overlap 50", input, answers) == printed("""
      5 outlines, 3 cells, 3 counted, 0 links to review

      Counts per volume
      volume  x      y     slices  cells   um3  cells_per_mm3
      d1r1c1  0-9    0-19  1-5         1  1000        1000000
      d1r1c2  10-19  0-19  1-5         2  1000        2000000
      total                            3  2000        1500000

      Cells
      cell   counted_in  outlines
      n@1@2  d1r1c1      n@1@2 p@2 q@3
      r@2    d1r1c2      r@2
      s@4    d1r1c2      s@4

      Borderline decisions
      cell   volume  decision  reason
      n@1@2  d1r1c1  counted   reaches the accepting right edge
      n@1@2  d1r1c2  rejected  touches the forbidden line's left edge at (9, 4) in slice 2

      Ambiguous links
      none

      Rulings
      first  second  ruling
      n@1@2  p@2     join
      p@2    q@3     join
      r@2    s@4     cut
      """)
  })
}

test "a file with no rulings only adds an empty section" with scenarios {
  with_tool(() => {
    expect run_with_rulings("", tissue.utf8_lossy(), "\{}")
      == printed("{output_of("")}\nRulings\nnone")
  })
}

test "the README's round of review ends with nothing to review" with scenarios {
  answers = `{"join": [], "cut": [["fork@1", "right@2"]]}`
  with_tool(() => {
    expect run_with_rulings("", tissue.utf8_lossy(), answers).stdout
      .starts_with("7 outlines, 5 cells, 5 counted, 0 links to review")
  })
}
