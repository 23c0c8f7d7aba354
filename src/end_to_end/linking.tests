// --overlap, and the ambiguous links that are listed for review.
import server/scenarios { run_command }
import ../main { with_tool }
import ./files { box, dot, stack_of, tissue }
import ./runs { output_of, printed, rows_under }

test "--overlap keeps neighbors that share a border apart" with scenarios {
  input = stack_of(5, [
    box("a", 2, (2, 2), (6, 6)),
    box("b", 2, (6, 2), (10, 6)),
    box("a", 3, (2, 2), (6, 6)),
    box("b", 3, (6, 2), (10, 6)),
  ])

  with_tool(() => {
    expect run_command("-", input: input).stdout.starts_with("4 outlines, 1 cell,")
    expect run_command("- --overlap 0", input: input) == run_command("-", input: input)
    expect run_command("- --overlap 50", input: input) == printed("""
      4 outlines, 2 cells, 2 counted, 0 links to review

      Counts per volume
      volume  x     y     slices  cells   um3  cells_per_mm3
      d1r1c1  0-19  0-19  1-5         2  2000        1000000
      total                           2  2000        1000000

      Cells
      cell  counted_in  outlines
      a@2   d1r1c1      a@2 a@3
      b@2   d1r1c1      b@2 b@3

      Borderline decisions
      none

      Ambiguous links
      none
      """)
  })
}

test "ambiguous links are listed, with how they were counted" with scenarios {
  with_tool(() => {
    expect output_of("").contains("""
      Ambiguous links
      first   second   shared_pixels  treated_as  reason
      fork@1  left@2   336            one cell    the first overlaps several outlines below
      fork@1  right@2  336            one cell    the first overlaps several outlines below
      """)

    with_gap = tissue.utf8_lossy().replace(`"slice": 3`, `"slice": 4`)
    report = run_command("-", input: with_gap).stdout
    expect report.starts_with("7 outlines, 5 cells, 5 counted, 3 links to review")
    expect report.contains("two cells   may be one cell with a slice missing")
  })
}

test "a second tracing is listed, and a link has each reason that applies" with scenarios {
  input = stack_of(5, [
    box("top", 2, (2, 2), (11, 5)),
    box("wide", 3, (2, 2), (5, 5)),
    box("thin", 3, (11, 2), (14, 5)),
    box("once", 2, (2, 10), (5, 13)),
    box("again", 2, (4, 10), (7, 13)),
    box("beside", 2, (7, 10), (10, 13)),
  ])

  with_tool(() => {
    expect run_command("-", input: input) == printed("""
      6 outlines, 4 cells, 4 counted, 3 links to review

      Counts per volume
      volume  x     y     slices  cells   um3  cells_per_mm3
      d1r1c1  0-19  0-19  1-5         4  2000        2000000
      total                           4  2000        2000000

      Cells
      cell      counted_in  outlines
      again@2   d1r1c1      again@2
      beside@2  d1r1c1      beside@2
      once@2    d1r1c1      once@2
      top@2     d1r1c1      top@2 thin@3 wide@3

      Borderline decisions
      none

      Ambiguous links
      first    second  shared_pixels  treated_as  reason
      again@2  once@2  8              two cells   may be one cell traced twice
      top@2    thin@3  4              one cell    the first overlaps several outlines below; they share less than half of the smaller one
      top@2    wide@3  16             one cell    the first overlaps several outlines below
      """)
  })
}

test "half of the smaller outline links, and two ends that share less are listed" with scenarios {
  input = stack_of(5, [
    box("a", 2, (2, 2), (5, 5)),
    box("b", 3, (4, 2), (7, 5)),
    box("c", 2, (2, 10), (6, 14)),
    box("d", 3, (5, 10), (9, 14)),
    box("e", 4, (9, 10), (13, 14)),
    box("f", 4, (5, 10), (7, 14)),
  ])

  with_tool(() => {
    expect run_command("- --overlap 50", input: input) == printed("""
      6 outlines, 4 cells, 4 counted, 2 links to review

      Counts per volume
      volume  x     y     slices  cells   um3  cells_per_mm3
      d1r1c1  0-19  0-19  1-5         4  2000        2000000
      total                           4  2000        2000000

      Cells
      cell  counted_in  outlines
      a@2   d1r1c1      a@2 b@3
      c@2   d1r1c1      c@2
      d@3   d1r1c1      d@3 f@4
      e@4   d1r1c1      e@4

      Borderline decisions
      none

      Ambiguous links
      first  second  shared_pixels  treated_as  reason
      c@2    d@3     10             two cells   may be one cell with too little overlap
      d@3    e@4     5              two cells   may be one cell with too little overlap
      """)
  })
}

test "both breaks are listed when two neighbors shift together" with scenarios {
  outlines = [
    box("l", 2, (5, 5), (14, 14)),
    box("r", 2, (15, 5), (24, 14)),
    box("l", 3, (11, 5), (20, 14)),
    box("r", 3, (21, 5), (30, 14)),
  ]

  with_tool(() => {
    expect run_command("- --overlap 50", input: stack_of(5, outlines, side: 40)) == printed("""
      4 outlines, 3 cells, 3 counted, 2 links to review

      Counts per volume
      volume  x     y     slices  cells   um3  cells_per_mm3
      d1r1c1  0-39  0-39  1-5         3  8000         375000
      total                           3  8000         375000

      Cells
      cell  counted_in  outlines
      l@2   d1r1c1      l@2
      r@2   d1r1c1      r@2 l@3
      r@3   d1r1c1      r@3

      Borderline decisions
      none

      Ambiguous links
      first  second  shared_pixels  treated_as  reason
      l@2    l@3     40             two cells   may be one cell with too little overlap
      r@2    r@3     40             two cells   may be one cell with too little overlap
      """)
  })
}

test "a fork's thin arm is listed, and neighbors that both go on aren't" with scenarios {
  outlines = [
    box("fork", 2, (5, 5), (24, 14)),
    box("l", 3, (5, 5), (10, 10)),
    box("r", 3, (23, 5), (28, 10)),
    box("p", 2, (5, 25), (10, 30)),
    box("q", 2, (11, 25), (16, 30)),
    box("p", 3, (6, 25), (11, 30)),
    box("q", 3, (12, 25), (17, 30)),
  ]

  with_tool(() => {
    expect run_command("- --overlap 50", input: stack_of(5, outlines, side: 40)) == printed("""
      7 outlines, 4 cells, 4 counted, 1 link to review

      Counts per volume
      volume  x     y     slices  cells   um3  cells_per_mm3
      d1r1c1  0-39  0-39  1-5         4  8000         500000
      total                           4  8000         500000

      Cells
      cell    counted_in  outlines
      fork@2  d1r1c1      fork@2 l@3
      p@2     d1r1c1      p@2 p@3
      q@2     d1r1c1      q@2 q@3
      r@3     d1r1c1      r@3

      Borderline decisions
      none

      Ambiguous links
      first   second  shared_pixels  treated_as  reason
      fork@2  r@3     12             two cells   may be one cell with too little overlap
      """)
  })
}

test "a break beside linked dust is listed, unless one of its ends is a speck" with scenarios {
  input = stack_of(5, [
    box("a", 2, (2, 2), (11, 11)),
    box("dust", 3, (2, 2), (3, 3)),
    box("b", 3, (8, 2), (17, 11)),
    box("mote", 3, (1, 11), (2, 12)),
  ])

  with_tool(() => {
    listed = rows_under("Ambiguous links", run_command("- --overlap 50", input: input).stdout)
    expect listed.map(row => row[..2].join(" ")) == ["a@2 b@3", "a@2 mote@3"]
    expect run_command("- --overlap 50 --min-pixels 5", input: input).stdout.ends_with("""
      Ambiguous links
      first  second  shared_pixels  treated_as  reason
      a@2    b@3     40             two cells   may be one cell with too little overlap

      Specks
      outline  pixels
      mote@3   4

      """)
  })
}

test "dust that's linked to a cell stays in it, and doesn't hide a missing slice" with scenarios {
  outlines = [box("a", 2, (5, 5), (14, 14)), dot("dust", 3, (5, 5)), box("b", 4, (7, 7), (16, 16))]
  with_tool(() => {
    expect run_command("- --min-pixels 5", input: stack_of(5, outlines, side: 40)) == printed("""
      3 outlines, 2 cells, 2 counted, 1 link to review, 0 specks left out

      Counts per volume
      volume  x     y     slices  cells   um3  cells_per_mm3
      d1r1c1  0-39  0-39  1-5         2  8000         250000
      total                           2  8000         250000

      Cells
      cell  counted_in  outlines
      a@2   d1r1c1      a@2 dust@3
      b@4   d1r1c1      b@4

      Borderline decisions
      none

      Ambiguous links
      first  second  shared_pixels  treated_as  reason
      a@2    b@4     64             two cells   may be one cell with a slice missing

      Specks
      none
      """)
  })
}
