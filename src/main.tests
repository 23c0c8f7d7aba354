// These tests run the real main on a simulated machine.
import random
import server/scenarios { CommandResult, run_command, start_command, write_file }
import ./crowds { Crowd }
import ./report_model
import ./sketches { Sketch, model_labels, outlines_of }

const tissue: [u8] = embed "../examples/tissue.json"

fn with_tool(scene: fn()) {
  scenarios.run(main, autostart: false, files: [("tissue.json", tissue.utf8_lossy())], scene)
}

fn output_of(options: Str) -> Text {
  ran = run_command("tissue.json {options}")
  expect ran.exit_code == 0 and ran.stderr == ""
  ran.stdout
}

test "with no options, one volume counts every cell" with scenarios {
  with_tool(() => {
    expect output_of("").starts_with("""
      7 outlines, 4 cells, 4 counted, 2 links to review
      Densities may be too high. Counted cells in slice 1 or at the image's edge: 1

      Counts per volume
      volume  x      y      slices  cells    um3  cells_per_mm3
      d1r1c1  0-199  0-199  1-4         4  80000          50000
      total                             4  80000          50000
      """)

    expect run_command("-", input: tissue.utf8_lossy()) == run_command("tissue.json")
  })
}

test "a frame that's cut short has a smaller volume" with scenarios {
  with_tool(() => {
    expect output_of("--frame 150x200 --depth 3").contains("""
      d1r1c1  0-149    0-199  1-3         4  45000        88888.9
      d1r1c2  150-199  0-199  1-3         0  15000              0
      d2r1c1  0-149    0-199  4           0  15000              0
      d2r1c2  150-199  0-199  4           0   5000              0
      total                               4  80000          50000
      """)
  })
}

test "spaced frames below a look-up slice count only their sample" with scenarios {
  with_tool(() => {
    expect output_of("--frame 50x40 --step 120x130 --x 10-199 --y 20-199 --slices 2-3").contains("""
      d1r1c1  10-59    20-59    2-3         1  2000         500000
      d1r1c2  130-179  20-59    2-3         0  2000              0
      d1r2c1  10-59    150-189  2-3         0  2000              0
      d1r2c2  130-179  150-189  2-3         0  2000              0
      total                                 1  8000         125000
      """)
  })
}

test "each cell is listed with its outlines, and the volume that counts it" with scenarios {
  with_tool(() => {
    expect output_of("--frame 100x100 --depth 1 --slices 2-4").contains("""
      Cells
      cell     counted_in  outlines
      fork@1   -           fork@1 left@2 right@2
      hook@2   d1r1c1      hook@2
      round@2  d1r1c1      round@2 round@3
      wide@2   d1r1c1      wide@2
      """)
  })
}

test "a range can be a single number" with scenarios {
  with_tool(() => {
    expect output_of("--slices 2").starts_with("7 outlines, 4 cells, 3 counted")
    expect output_of("--slices 2") == output_of("--slices 2-2")
  })
}

test "a cell in the far corner of the largest image is linked, and counted once" with scenarios {
  input = `{"image": {"width": 100000000, "height": 100000000, "slices": 100000000,`
    + `"pixel_um": 1000000, "slice_um": 1000000}, "outlines": [`
    + `{"id": "a", "slice": 99999999, "points": [[99999998, 99999999], [99999999, 99999999]]},`
    + `{"id": "b", "slice": 100000000, "points": [[99999999, 99999999]]}]}`
  with_tool(() => {
    report = run_command("- --frame 99999999x100000000 --depth 99999999", input: input).stdout
    expect report.starts_with("2 outlines, 1 cell, 1 counted, 0 links to review")
    expect report.contains("a@99999999  d1r1c1      a@99999999 b@100000000\n")
  })
}

type Side = Int where 1 <= it <= 13

fn file_of(outlines: [Text]) -> Text {
  image = `{"width": 12, "height": 12, "slices": 4, "pixel_um": 1, "slice_um": 1}`
  "\{\"image\": {image}, \"outlines\": [{outlines.join(", ")}]}"
}

test "any tiling prints counts that add up to the model's cells, in any order of outlines" (
  sketches: List<Sketch>,
  width: Side,
  height: Side,
  depth: Side,
) with scenarios {
  var outlines = List<Text>()
  for index, sketch in sketches.first_items(8) {
    points = sketch.points().map(((x, y)) => "[{x}, {y}]").join(", ")
    outlines.push("\{\"id\": \"{index}\", \"slice\": {sketch.slice}, \"points\": [{points}]}")
  }

  command = "- --frame {width}x{height} --depth {depth}"
  with_tool(() => {
    report = run_command(command, input: file_of(outlines)).stdout
    expect report == run_command(command, input: file_of(outlines.reversed())).stdout
    volumes = report.lines().filter(line => line.starts_with("d"))
    expect volumes.size == 12.ceil_div(width) * 12.ceil_div(height) * 4.ceil_div(depth)
    expect volumes.sum(line => line.words().get(4)?.to_int() else panic("a volume has a count"))
      == Set.of(model_labels(outlines_of(sketches))).size
  })
}

test "a crowd's whole report matches the models, under any options" (seed: Int) with scenarios {
  crowd = Crowd(seed)
  with_tool(() => {
    ran = run_command("- {crowd.options()}", input: crowd.file())
    expect ran.exit_code == 0 and ran.stderr == ""
    expect ran.stdout.lines().map(line => line.words().list().join(" "))
      == report_model.lines(crowd)
  })
}

test "each borderline decision has its reason" with scenarios {
  with_tool(() => {
    expect output_of("--frame 100x100").contains("""
      Borderline decisions
      cell    volume  decision  reason
      fork@1  d1r2c2  counted   is in slice 1, with no slice above to check
      hook@2  d1r1c1  counted   reaches the accepting right edge
      hook@2  d1r1c2  rejected  touches the forbidden line's left edge at (99, 72) in slice 2
      hook@2  d1r2c2  rejected  touches the forbidden line's upward extension at (99, 72) in slice 2
      wide@2  d1r1c1  counted   reaches the accepting right edge
      wide@2  d1r1c2  rejected  touches the forbidden line's left edge at (99, 14) in slice 2
      """)

    expect output_of("--x 0-70").contains("Borderline decisions\nnone\n")
  })
}

test "ambiguous links are listed, with how they were counted" with scenarios {
  with_tool(() => {
    expect output_of("").contains("""
      Ambiguous links
      first   second   shared_pixels  treated_as  reason
      fork@1  left@2   336            one cell    the first overlaps several outlines below
      fork@1  right@2  336            one cell    the first overlaps several outlines below
      """)

    with_gap = tissue.utf8_lossy().replace(`"slice": 3`, `"slice": 4`)
    report = run_command("-", input: with_gap).stdout
    expect report.starts_with("7 outlines, 5 cells, 5 counted, 3 links to review")
    expect report.contains("two cells   may be one cell with a slice missing")
  })
}

test "each failure has its exit code" with scenarios {
  with_tool(() => {
    expect run_command("x")
      == CommandResult { exit_code: 2, stderr: "cellcount: \"x\": no such file or folder\n" }
    expect run_command("tissue.json --slices 0-2") == CommandResult {
      exit_code: 2,
      stderr: "cellcount: --slices 0-2 is outside the image, which has 1-4\n",
    }

    expect run_command("-", input: tissue.utf8_lossy().replace(`"slices": 4`, `"slices": 2`))
      == CommandResult {
        exit_code: 1,
        stderr: "cellcount: outline round@3: the image's last slice is 2\n",
      }

    for options in [
      "--frame 0x5", "--frame 5", "--x 9-3", "--x 3-", "--depth 0", "--step 300x300",
    ] {
      ran = run_command("tissue.json {options}")
      expect ran.exit_code == 2 and ran.stdout == ""
    }
  })
}

test "a reader that goes away ends the tool with 141" with scenarios {
  with_tool(() => {
    process = start_command("tissue.json")
    process.close_output()
    expect process.wait_for_exit(1m) == 141
  })
}

// An outline that's a rectangle, from one corner to the other.
fn box(id: Str, slice: Int, from: (Int, Int), to: (Int, Int)) -> Text {
  points = "[{from.0}, {from.1}], [{to.0}, {from.1}], [{to.0}, {to.1}], [{from.0}, {to.1}]"
  "\{\"id\": \"{id}\", \"slice\": {slice}, \"points\": [{points}]}"
}

fn stack_of(slices: Int, outlines: [Text], side: Int = 20) -> Text {
  image = "\"width\": {side}, \"height\": {side}, \"pixel_um\": 1, \"slice_um\": 1"
  "\{\"image\": \{{image}, \"slices\": {slices}}, \"outlines\": [{outlines.join(", ")}]}"
}

fn printed(report: Str) -> CommandResult { CommandResult { exit_code: 0, stdout: "{report}\n" } }

test "--overlap keeps neighbors that share a border apart" with scenarios {
  input = stack_of(5, [
    box("a", 2, (2, 2), (6, 6)),
    box("b", 2, (6, 2), (10, 6)),
    box("a", 3, (2, 2), (6, 6)),
    box("b", 3, (6, 2), (10, 6)),
  ])

  with_tool(() => {
    expect run_command("-", input: input).stdout.starts_with("4 outlines, 1 cell,")
    expect run_command("- --overlap 0", input: input) == run_command("-", input: input)
    expect run_command("- --overlap 50", input: input) == printed("""
      4 outlines, 2 cells, 2 counted, 0 links to review

      Counts per volume
      volume  x     y     slices  cells   um3  cells_per_mm3
      d1r1c1  0-19  0-19  1-5         2  2000        1000000
      total                           2  2000        1000000

      Cells
      cell  counted_in  outlines
      a@2   d1r1c1      a@2 a@3
      b@2   d1r1c1      b@2 b@3

      Borderline decisions
      none

      Ambiguous links
      none
      """)
  })
}

test "--overlap is a whole number from 0 to 100" with scenarios {
  with_tool(() => {
    expect output_of("--overlap 100").starts_with("7 outlines")
    for value in ["101", "-1", "50.5", "50%", "1e1", "0x10", "half", ""] {
      ran = run_command("tissue.json --overlap={value}")
      expect ran.exit_code == 2 and ran.stdout == "" and ran.stderr.contains("--overlap")
    }
  })
}

test "half of the smaller outline links, and two ends that share less are listed" with scenarios {
  input = stack_of(5, [
    box("a", 2, (2, 2), (5, 5)),
    box("b", 3, (4, 2), (7, 5)),
    box("c", 2, (2, 10), (6, 14)),
    box("d", 3, (5, 10), (9, 14)),
    box("e", 4, (9, 10), (13, 14)),
    box("f", 4, (5, 10), (7, 14)),
  ])

  with_tool(() => {
    expect run_command("- --overlap 50", input: input) == printed("""
      6 outlines, 4 cells, 4 counted, 2 links to review

      Counts per volume
      volume  x     y     slices  cells   um3  cells_per_mm3
      d1r1c1  0-19  0-19  1-5         4  2000        2000000
      total                           4  2000        2000000

      Cells
      cell  counted_in  outlines
      a@2   d1r1c1      a@2 b@3
      c@2   d1r1c1      c@2
      d@3   d1r1c1      d@3 f@4
      e@4   d1r1c1      e@4

      Borderline decisions
      none

      Ambiguous links
      first  second  shared_pixels  treated_as  reason
      c@2    d@3     10             two cells   may be one cell with too little overlap
      d@3    e@4     5              two cells   may be one cell with too little overlap
      """)
  })
}

test "both breaks are listed when two neighbors shift together" with scenarios {
  outlines = [
    box("l", 2, (5, 5), (14, 14)),
    box("r", 2, (15, 5), (24, 14)),
    box("l", 3, (11, 5), (20, 14)),
    box("r", 3, (21, 5), (30, 14)),
  ]

  with_tool(() => {
    expect run_command("- --overlap 50", input: stack_of(5, outlines, side: 40)) == printed("""
      4 outlines, 3 cells, 3 counted, 2 links to review

      Counts per volume
      volume  x     y     slices  cells   um3  cells_per_mm3
      d1r1c1  0-39  0-39  1-5         3  8000         375000
      total                           3  8000         375000

      Cells
      cell  counted_in  outlines
      l@2   d1r1c1      l@2
      r@2   d1r1c1      r@2 l@3
      r@3   d1r1c1      r@3

      Borderline decisions
      none

      Ambiguous links
      first  second  shared_pixels  treated_as  reason
      l@2    l@3     40             two cells   may be one cell with too little overlap
      r@2    r@3     40             two cells   may be one cell with too little overlap
      """)
  })
}

test "a fork's thin arm is listed, and neighbors that both go on aren't" with scenarios {
  outlines = [
    box("fork", 2, (5, 5), (24, 14)),
    box("l", 3, (5, 5), (10, 10)),
    box("r", 3, (23, 5), (28, 10)),
    box("p", 2, (5, 25), (10, 30)),
    box("q", 2, (11, 25), (16, 30)),
    box("p", 3, (6, 25), (11, 30)),
    box("q", 3, (12, 25), (17, 30)),
  ]

  with_tool(() => {
    expect run_command("- --overlap 50", input: stack_of(5, outlines, side: 40)) == printed("""
      7 outlines, 4 cells, 4 counted, 1 link to review

      Counts per volume
      volume  x     y     slices  cells   um3  cells_per_mm3
      d1r1c1  0-39  0-39  1-5         4  8000         500000
      total                           4  8000         500000

      Cells
      cell    counted_in  outlines
      fork@2  d1r1c1      fork@2 l@3
      p@2     d1r1c1      p@2 p@3
      q@2     d1r1c1      q@2 q@3
      r@3     d1r1c1      r@3

      Borderline decisions
      none

      Ambiguous links
      first   second  shared_pixels  treated_as  reason
      fork@2  r@3     12             two cells   may be one cell with too little overlap
      """)
  })
}

test "a break beside linked dust is listed, unless one of its ends is a speck" with scenarios {
  input = stack_of(5, [
    box("a", 2, (2, 2), (11, 11)),
    box("dust", 3, (2, 2), (3, 3)),
    box("b", 3, (8, 2), (17, 11)),
    box("mote", 3, (1, 11), (2, 12)),
  ])

  with_tool(() => {
    listed = rows_under("Ambiguous links", run_command("- --overlap 50", input: input).stdout)
    expect listed.map(row => row[..2].join(" ")) == ["a@2 b@3", "a@2 mote@3"]
    expect run_command("- --overlap 50 --min-pixels 5", input: input).stdout.ends_with("""
      Ambiguous links
      first  second  shared_pixels  treated_as  reason
      a@2    b@3     40             two cells   may be one cell with too little overlap

      Specks
      outline  pixels
      mote@3   4

      """)
  })
}

fn run_with_rulings(options: Str, input: Str, answers: Str) -> CommandResult {
  write_file("rulings.json", answers)
  run_command("- {options} --rulings rulings.json", input: input)
}

test "a cell that's joined across a missing slice is counted once" with scenarios {
  input = stack_of(4, [
    box("a", 2, (2, 2), (6, 6)),
    box("b", 4, (2, 2), (6, 6)),
    box("c", 2, (10, 10), (14, 14)),
    box("d", 4, (10, 10), (14, 14)),
  ])

  answers = `{"join": [["b@4", "a@2"], ["a@2", "b@4"]]}`
  with_tool(() => {
    expect run_with_rulings("--depth 2", input, answers) == printed("""
      4 outlines, 3 cells, 3 counted, 1 link to review

      Counts per volume
      volume  x     y     slices  cells   um3  cells_per_mm3
      d1r1c1  0-19  0-19  1-2         2   800        2500000
      d2r1c1  0-19  0-19  3-4         1   800        1250000
      total                           3  1600        1875000

      Cells
      cell  counted_in  outlines
      a@2   d1r1c1      a@2 b@4
      c@2   d1r1c1      c@2
      d@4   d2r1c1      d@4

      Borderline decisions
      cell  volume  decision  reason
      a@2   d1r1c1  counted   first appears here, and goes on below these slices
      a@2   d2r1c1  rejected  first appears in slice 2, above these slices

      Ambiguous links
      first  second  shared_pixels  treated_as  reason
      c@2    d@4     25             two cells   may be one cell with a slice missing

      Rulings
      first  second  ruling
      a@2    b@4     join
      """)
  })
}

fn fork() -> List<Text> {
  [box("top", 2, (2, 2), (12, 6)), box("left", 3, (2, 2), (5, 6)), box("right", 3, (9, 2), (12, 6))]
}

test "an arm that's cut from a fork is a cell that first appears lower down" with scenarios {
  answers = `{"cut": [["top@2", "right@3"]]}`
  with_tool(() => {
    expect run_with_rulings("--slices 3-4", stack_of(4, fork()), answers) == printed("""
      3 outlines, 2 cells, 1 counted, 0 links to review

      Counts per volume
      volume  x     y     slices  cells  um3  cells_per_mm3
      d1r1c1  0-19  0-19  3-4         1  800        1250000
      total                           1  800        1250000

      Cells
      cell     counted_in  outlines
      top@2    -           top@2 left@3
      right@3  d1r1c1      right@3

      Borderline decisions
      cell   volume  decision  reason
      top@2  d1r1c1  rejected  first appears in slice 2, above these slices

      Ambiguous links
      none

      Rulings
      first  second   ruling
      top@2  right@3  cut
      """)
  })
}

test "rulings work together with --overlap and frames" with scenarios {
  input = stack_of(5, [
    box("n@1", 2, (9, 4), (12, 4)),
    box("p", 2, (14, 3), (16, 5)),
    box("q", 3, (16, 5), (18, 7)),
    box("r", 2, (12, 12), (14, 14)),
    box("s", 4, (12, 12), (14, 14)),
  ])

  answers = `{"cut": [["s@4", "r@2"]], "join": [["q@3", "p@2"], ["p@2", "n@1@2"]]}`
  with_tool(() => {
    expect run_with_rulings("--frame 10x20 --overlap 50", input, answers) == printed("""
      5 outlines, 3 cells, 3 counted, 0 links to review

      Counts per volume
      volume  x      y     slices  cells   um3  cells_per_mm3
      d1r1c1  0-9    0-19  1-5         1  1000        1000000
      d1r1c2  10-19  0-19  1-5         2  1000        2000000
      total                            3  2000        1500000

      Cells
      cell   counted_in  outlines
      n@1@2  d1r1c1      n@1@2 p@2 q@3
      r@2    d1r1c2      r@2
      s@4    d1r1c2      s@4

      Borderline decisions
      cell   volume  decision  reason
      n@1@2  d1r1c1  counted   reaches the accepting right edge
      n@1@2  d1r1c2  rejected  touches the forbidden line's left edge at (9, 4) in slice 2

      Ambiguous links
      none

      Rulings
      first  second  ruling
      n@1@2  p@2     join
      p@2    q@3     join
      r@2    s@4     cut
      """)
  })
}

test "a file with no rulings only adds an empty section" with scenarios {
  with_tool(() => {
    expect run_with_rulings("", tissue.utf8_lossy(), "\{}")
      == printed("{output_of("")}\nRulings\nnone")
  })
}

test "faulty rulings print no report" with scenarios {
  ring = stack_of(5, fork() + [box("base", 4, (2, 2), (12, 6))])
  (answers, message) = each(
    (`{"cut": [["top@2", "right@3"]]}`, "top@2 - left@3 - base@4 - right@3\n"),
    (`{"join": [["top@2", "b@4"]]}`, "no outline is named b@4\n"),
    (`{"joins": []}`, "joins"),
  )

  with_tool(() => {
    ran = run_with_rulings("", ring, answers)
    expect ran.exit_code == 1 and ran.stdout == "" and ran.stderr.contains(message)
  })
}

test "a second file of rulings is refused, so that neither is ignored" with scenarios {
  input = stack_of(5, [box("a", 2, (2, 2), (6, 6)), box("b", 3, (2, 2), (6, 6))], side: 40)
  with_tool(() => {
    write_file("rulings.json", `{"cut": [["a@2", "b@3"]]}`)
    write_file("more.json", "\{}")
    ran = run_command("- --rulings rulings.json --rulings more.json", input: input)
    expect ran.exit_code == 2 and ran.stdout == ""
    expect ran.stderr.contains("--rulings was given twice")
  })
}

test "no option can be given twice, even with the same value" with scenarios {
  options = [
    ("--frame", "50x50"),
    ("--step", "60x60"),
    ("--depth", "2"),
    ("--x", "0-99"),
    ("--y", "0-99"),
    ("--slices", "2-4"),
    ("--overlap", "0"),
    ("--rulings", "rulings.json"),
    ("--min-pixels", "5"),
  ]

  once = options.map(((name, value)) => "{name} {value}").join(" ")
  with_tool(() => {
    write_file("rulings.json", "\{}")
    expect output_of(once).starts_with("7 outlines")
    for (name, value) in options {
      for separator in [" ", "="] {
        ran = run_command("{name}{separator}{value} tissue.json {once}")
        expect ran.exit_code == 2 and ran.stdout == ""
        expect ran.stderr.contains("{name} was given twice")
      }
    }
  })
}

test "an unreadable rulings file is exit 2" with scenarios {
  with_tool(() => {
    expect run_command("tissue.json --rulings x")
      == CommandResult { exit_code: 2, stderr: "cellcount: \"x\": no such file or folder\n" }
  })
}

// The crowd's linking, without the cuts that don't hold. Those are tried in cuts.tests.
fn holding_rulings(crowd: Crowd, seed: Int) -> Linking {
  var linking = crowd.linking(seed)
  labels = model_labels(crowd.outlines(), linking)
  linking.rulings.retain((pair, ruling) => ruling is :join or labels[pair.0] != labels[pair.1])
  linking
}

test "a crowd's whole report matches the models, under any overlap and rulings" (seed: Int)
    with scenarios {
  crowd = Crowd(seed)
  outlines = crowd.outlines()
  linking = holding_rulings(crowd, seed)
  options = "{crowd.options()} --overlap {linking.min_overlap}"
  with_tool(() => {
    ran = run_with_rulings(options, crowd.file(), crowd.rulings_file(linking.rulings))
    expect ran.exit_code == 0 and ran.stderr == ""
    expect ran.stdout.lines().map(line => line.words().list().join(" "))
      == report_model.lines(crowd, linking) + report_model.ruling_lines(outlines, linking)
  })
}

test "the README's round of review ends with nothing to review" with scenarios {
  answers = `{"join": [], "cut": [["fork@1", "right@2"]]}`
  with_tool(() => {
    expect run_with_rulings("", tissue.utf8_lossy(), answers).stdout
      .starts_with("7 outlines, 5 cells, 5 counted, 0 links to review")
  })
}

fn dot(id: Str, slice: Int, at: (Int, Int)) -> Text { box(id, slice, at, at) }

test "specks make no cell, and are listed by slice and then by id" with scenarios {
  input = stack_of(5, [
    box("a", 2, (2, 2), (6, 6)),
    box("a", 3, (2, 2), (6, 6)),
    box("z", 2, (12, 12), (13, 13)),
    dot("dust", 4, (16, 3)),
    dot("b", 2, (16, 16)),
  ])

  with_tool(() => {
    expect run_command("- --min-pixels 5", input: input) == printed("""
      5 outlines, 1 cell, 1 counted, 0 links to review, 3 specks left out

      Counts per volume
      volume  x     y     slices  cells   um3  cells_per_mm3
      d1r1c1  0-19  0-19  1-5         1  2000         500000
      total                           1  2000         500000

      Cells
      cell  counted_in  outlines
      a@2   d1r1c1      a@2 a@3

      Borderline decisions
      none

      Ambiguous links
      none

      Specks
      outline  pixels
      b@2      1
      z@2      4
      dust@4   1
      """)
  })
}

test "an outline is measured by the pixels that it covers, and one with exactly N is kept"
    with scenarios {
  input = stack_of(5, [
    box("six", 2, (2, 2), (4, 3)),
    box("five", 2, (10, 2), (14, 2)),
    `{"id": "tri", "slice": 4, "points": [[2, 10], [4, 10], [2, 12]]}`,
    `{"id": "slant", "slice": 4, "points": [[10, 10], [14, 14]]}`,
  ])

  with_tool(() => {
    expect run_command("- --min-pixels 6", input: input) == printed("""
      4 outlines, 2 cells, 2 counted, 0 links to review, 2 specks left out

      Counts per volume
      volume  x     y     slices  cells   um3  cells_per_mm3
      d1r1c1  0-19  0-19  1-5         2  2000        1000000
      total                           2  2000        1000000

      Cells
      cell   counted_in  outlines
      six@2  d1r1c1      six@2
      tri@4  d1r1c1      tri@4

      Borderline decisions
      none

      Ambiguous links
      none

      Specks
      outline  pixels
      five@2   5
      slant@4  5
      """)
  })
}

test "outlines are measured whole, and specks are listed, wherever the frames lie" with scenarios {
  input = stack_of(5, [
    box("big", 2, (9, 3), (13, 6)),
    box("mote", 3, (9, 8), (10, 8)),
    dot("far", 2, (3, 17)),
  ])

  with_tool(() => {
    expect run_command("- --frame 10x10 --y 0-9 --min-pixels 10", input: input) == printed("""
      3 outlines, 1 cell, 1 counted, 0 links to review, 2 specks left out

      Counts per volume
      volume  x      y    slices  cells   um3  cells_per_mm3
      d1r1c1  0-9    0-9  1-5         1   500        2000000
      d1r1c2  10-19  0-9  1-5         0   500              0
      total                           1  1000        1000000

      Cells
      cell   counted_in  outlines
      big@2  d1r1c1      big@2

      Borderline decisions
      cell   volume  decision  reason
      big@2  d1r1c1  counted   reaches the accepting right edge
      big@2  d1r1c2  rejected  touches the forbidden line's left edge at (9, 3) in slice 2

      Ambiguous links
      none

      Specks
      outline  pixels
      far@2    1
      mote@3   2
      """)
  })
}

test "specks raise no doubt, and don't add up to a cell" with scenarios {
  input = stack_of(5, [
    box("a", 2, (2, 2), (8, 8)),
    box("a", 3, (2, 2), (6, 6)),
    dot("inner", 2, (8, 8)),
    dot("under", 5, (3, 3)),
    box("p", 2, (12, 12), (13, 13)),
    box("p", 3, (12, 12), (13, 13)),
  ])

  with_tool(() => {
    expect run_command("- --min-pixels 5", input: input) == printed("""
      6 outlines, 1 cell, 1 counted, 0 links to review, 4 specks left out

      Counts per volume
      volume  x     y     slices  cells   um3  cells_per_mm3
      d1r1c1  0-19  0-19  1-5         1  2000         500000
      total                           1  2000         500000

      Cells
      cell  counted_in  outlines
      a@2   d1r1c1      a@2 a@3

      Borderline decisions
      none

      Ambiguous links
      none

      Specks
      outline  pixels
      inner@2  1
      p@2      4
      p@3      4
      under@5  1
      """)
  })
}

test "--min-pixels 1 leaves nothing out, and says so" with scenarios {
  with_tool(() => {
    expect run_command("- --min-pixels 1", input: stack_of(5, [dot("dot", 3, (5, 5))]))
      == printed("""
        1 outline, 1 cell, 1 counted, 0 links to review, 0 specks left out

        Counts per volume
        volume  x     y     slices  cells   um3  cells_per_mm3
        d1r1c1  0-19  0-19  1-5         1  2000         500000
        total                           1  2000         500000

        Cells
        cell   counted_in  outlines
        dot@3  d1r1c1      dot@3

        Borderline decisions
        none

        Ambiguous links
        none

        Specks
        none
        """)
  })
}

test "Specks comes before Rulings" with scenarios {
  input = stack_of(5, [
    box("a", 2, (2, 2), (6, 6)),
    box("b", 4, (2, 2), (6, 6)),
    dot("dust", 1, (15, 15)),
  ])

  answers = `{"join": [["a@2", "b@4"]]}`
  with_tool(() => {
    expect run_with_rulings("--overlap 50 --min-pixels 2", input, answers) == printed("""
      3 outlines, 1 cell, 1 counted, 0 links to review, 1 speck left out

      Counts per volume
      volume  x     y     slices  cells   um3  cells_per_mm3
      d1r1c1  0-19  0-19  1-5         1  2000         500000
      total                           1  2000         500000

      Cells
      cell  counted_in  outlines
      a@2   d1r1c1      a@2 b@4

      Borderline decisions
      none

      Ambiguous links
      none

      Specks
      outline  pixels
      dust@1   1

      Rulings
      first  second  ruling
      a@2    b@4     join
      """)
  })
}

test "a speck still has to be a valid outline" with scenarios {
  input =
    stack_of(5, [box("a", 2, (2, 2), (6, 6)), each(dot("stray", 2, (25, 3)), dot("a", 2, (9, 9)))])
  with_tool(() => {
    ran = run_command("- --min-pixels 5", input: input)
    expect ran.exit_code == 1 and ran.stdout == "" and ran == run_command("-", input: input)
  })
}

test "--min-pixels is a whole number from 1 to 100,000,000" with scenarios {
  with_tool(() => {
    expect output_of("--min-pixels 100000000")
      .starts_with("7 outlines, 0 cells, 0 counted, 0 links to review, 7 specks left out\n")
    for value in ["0", "100000001", "-1", "5.5", "1e1", "0x10", "1,000", "few", ""] {
      ran = run_command("tissue.json --min-pixels={value}")
      expect ran.exit_code == 2 and ran.stdout == "" and ran.stderr.contains("--min-pixels")
    }
  })
}

// A cell that narrows to one pixel in its middle slice.
fn hourglass() -> Text {
  stack_of(5, [box("a", 2, (2, 2), (6, 6)), dot("waist", 3, (4, 4)), box("b", 4, (2, 2), (6, 6))])
}

test "a join of a cell's own small outline changes nothing" with scenarios {
  with_tool(() => {
    report =
      run_with_rulings("--min-pixels 2", hourglass(), `{"join": [["a@2", "waist@3"]]}`).stdout
    expect report.starts_with(
      "3 outlines, 1 cell, 1 counted, 0 links to review, 0 specks left out\n"
    )
    expect report.contains("a@2   d1r1c1      a@2 waist@3 b@4\n")
    expect report.ends_with(
      "Specks\nnone\n\nRulings\nfirst  second   ruling\na@2    waist@3  join\n"
    )
  })
}

test "a cut may name a speck, and a chain runs through a small outline as through any other"
    with scenarios {
  answers = `{"cut": [["a@2", "b@4"], ["a@2", "waist@3"], ["waist@3", "b@4"]]}`
  across = `{"cut": [["a@2", "b@4"]]}`
  with_tool(() => {
    expect run_with_rulings("", hourglass(), across).exit_code == 1
    expect run_with_rulings("--min-pixels 2", hourglass(), across)
      == run_with_rulings("", hourglass(), across)
    expect run_with_rulings("--min-pixels 2", hourglass(), answers).stdout.ends_with("""
      Specks
      outline  pixels
      waist@3  1

      Rulings
      first    second   ruling
      a@2      waist@3  cut
      a@2      b@4      cut
      waist@3  b@4      cut

      """)
  })
}

test "a cell with a narrow waist is counted once, and a stack of dust is left out" with scenarios {
  outlines = [
    box("a", 2, (5, 5), (10, 10)),
    box("a", 3, (7, 7), (8, 8)),
    box("a", 4, (7, 7), (8, 8)),
    box("a", 5, (5, 5), (10, 10)),
    box("dust", 2, (30, 30), (31, 31)),
    box("dust", 3, (30, 30), (31, 31)),
  ]

  with_tool(() => {
    expect run_command("- --min-pixels 5", input: stack_of(5, outlines, side: 40)) == printed("""
      6 outlines, 1 cell, 1 counted, 0 links to review, 2 specks left out

      Counts per volume
      volume  x     y     slices  cells   um3  cells_per_mm3
      d1r1c1  0-39  0-39  1-5         1  8000         125000
      total                           1  8000         125000

      Cells
      cell  counted_in  outlines
      a@2   d1r1c1      a@2 a@3 a@4 a@5

      Borderline decisions
      none

      Ambiguous links
      none

      Specks
      outline  pixels
      dust@2   4
      dust@3   4
      """)
  })
}

test "a small tip shows where a cell began, a join keeps its cell, and a cut keeps nothing"
    with scenarios {
  outlines = [
    box("a", 1, (7, 7), (8, 8)),
    box("a", 2, (5, 5), (10, 10)),
    dot("j", 2, (20, 5)),
    dot("j", 4, (20, 5)),
    dot("k", 5, (20, 5)),
    box("b", 3, (20, 20), (25, 25)),
    dot("dust", 4, (22, 22)),
  ]

  input = stack_of(5, outlines, side: 40)
  answers = `{"join": [["j@2", "j@4"]], "cut": [["b@3", "dust@4"]]}`
  with_tool(() => {
    expect run_with_rulings("--slices 2-5 --min-pixels 5", input, answers) == printed("""
      7 outlines, 3 cells, 2 counted, 0 links to review, 1 speck left out

      Counts per volume
      volume  x     y     slices  cells   um3  cells_per_mm3
      d1r1c1  0-39  0-39  2-5         2  6400         312500
      total                           2  6400         312500

      Cells
      cell  counted_in  outlines
      a@1   -           a@1 a@2
      j@2   d1r1c1      j@2 j@4 k@5
      b@3   d1r1c1      b@3

      Borderline decisions
      cell  volume  decision  reason
      a@1   d1r1c1  rejected  first appears in slice 1, above these slices

      Ambiguous links
      none

      Specks
      outline  pixels
      dust@4   1

      Rulings
      first  second  ruling
      j@2    j@4     join
      b@3    dust@4  cut
      """)
  })
}

test "dust that's linked to a cell stays in it, and doesn't hide a missing slice" with scenarios {
  outlines = [box("a", 2, (5, 5), (14, 14)), dot("dust", 3, (5, 5)), box("b", 4, (7, 7), (16, 16))]
  with_tool(() => {
    expect run_command("- --min-pixels 5", input: stack_of(5, outlines, side: 40)) == printed("""
      3 outlines, 2 cells, 2 counted, 1 link to review, 0 specks left out

      Counts per volume
      volume  x     y     slices  cells   um3  cells_per_mm3
      d1r1c1  0-39  0-39  1-5         2  8000         250000
      total                           2  8000         250000

      Cells
      cell  counted_in  outlines
      a@2   d1r1c1      a@2 dust@3
      b@4   d1r1c1      b@4

      Borderline decisions
      none

      Ambiguous links
      first  second  shared_pixels  treated_as  reason
      a@2    b@4     64             two cells   may be one cell with a slice missing

      Specks
      none
      """)
  })
}

// The words in a section's rows, without its header.
fn rows_under(title: Str, report: Str) -> List<List<Text>> {
  lines = report.lines()
  start = lines.find(title) else panic("the report has this section")
  below = lines[start + 2..]
  below[..below.find("") else below.size].map(line => line.words().map(word => "{word}"))
}

type MinPixels = Int where 1 <= it <= 40

test "a crowd's whole report matches the models, and shows each outline once, without its specks" (
  seed: Int,
  min_pixels: MinPixels,
) with scenarios {
  crowd = Crowd(seed)
  outlines = crowd.outlines()
  linking = holding_rulings(crowd, seed)
  options = "{crowd.options()} --overlap {linking.min_overlap} --min-pixels {min_pixels}"
  with_tool(() => {
    ran = run_with_rulings(options, crowd.file(), crowd.rulings_file(linking.rulings))
    expect ran.exit_code == 0 and ran.stderr == ""
    expect ran.stdout.lines().map(line => line.words().list().join(" "))
      == report_model.lines(crowd, linking, min_pixels)
        + report_model.ruling_lines(outlines, linking)

    in_cells = rows_under("Cells", ran.stdout).flat_map(row => row[2..])
    specks = rows_under("Specks", ran.stdout).map(row => row[0])
    expect (in_cells + specks).sorted() == outlines.map(outline => outline.name()).sorted()
  })
}

test "--min-pixels only removes whole cells, and refuses the same rulings" (
  seed: Int,
  min_pixels: MinPixels,
) with scenarios {
  crowd = Crowd(seed)
  linking = holding_rulings(crowd, seed)
  options = "{crowd.options()} --overlap {linking.min_overlap}"
  sifting = "{options} --min-pixels {min_pixels}"
  all_answers = crowd.rulings_file(crowd.linking(seed).rulings)
  answers = crowd.rulings_file(linking.rulings)
  with_tool(() => {
    expect run_with_rulings(sifting, crowd.file(), all_answers).stderr
      == run_with_rulings(options, crowd.file(), all_answers).stderr

    whole = run_with_rulings(options, crowd.file(), answers).stdout
    sifted = run_with_rulings(sifting, crowd.file(), answers).stdout
    specks = rows_under("Specks", sifted).map(row => row[0])
    for title in ["Cells", "Borderline decisions"] {
      expect rows_under(title, sifted)
        == rows_under(title, whole).filter(row => not specks.has(row[0]))
    }
  })
}

test "a second line warns of counted cells in slice 1 or at the edge, each once" with scenarios {
  outlines = [
    box("both", 1, (0, 5), (3, 8)),
    box("top", 1, (10, 5), (13, 8)),
    box("side", 3, (36, 5), (39, 8)),
    box("inner", 3, (20, 5), (23, 8)),
    box("far", 1, (0, 30), (3, 33)),
  ]

  with_tool(() => {
    expect run_command("- --y 0-19", input: stack_of(5, outlines, side: 40)) == printed("""
      5 outlines, 5 cells, 4 counted, 0 links to review
      Densities may be too high. Counted cells in slice 1 or at the image's edge: 3

      Counts per volume
      volume  x     y     slices  cells   um3  cells_per_mm3
      d1r1c1  0-39  0-19  1-5         4  4000        1000000
      total                           4  4000        1000000

      Cells
      cell     counted_in  outlines
      both@1   d1r1c1      both@1
      far@1    -           far@1
      top@1    d1r1c1      top@1
      inner@3  d1r1c1      inner@3
      side@3   d1r1c1      side@3

      Borderline decisions
      cell    volume  decision  reason
      both@1  d1r1c1  counted   is in slice 1, with no slice above to check; may be cut off by the image's edge
      top@1   d1r1c1  counted   is in slice 1, with no slice above to check
      side@3  d1r1c1  counted   reaches the accepting right edge; may be cut off by the image's edge

      Ambiguous links
      none
      """)
  })
}

const warning = "Densities may be too high. Counted cells in slice 1 or at the image's edge: "

test "the README's look-up slice and margins leave nothing to warn of" with scenarios {
  with_tool(() => {
    expect output_of("--slices 2-4 --x 60-139 --y 60-139")
      .starts_with("7 outlines, 4 cells, 1 counted, 2 links to review\n\nCounts per volume\n")
  })
}

fn total_in(report: Str) -> Int {
  rows_under("Counts per volume", report).last()?.get(1)?.to_int() else panic("it has a total")
}

// The image is a block of 20x20 pixels and 5 slices, from inside a tissue of 40x40 and 9. Counting
// that block with the whole tissue in view gives the true figure.
test "an image's count exceeds its tissue's by no more cells than the report warns of" (seed: Int)
    with scenarios {
  var rng = random.new(seed), whole = List<Text>(), imaged = List<Text>()
  density = rng.float()
  for site in 0..25 {
    if not rng.chance(density) { continue }
    left = 8 * (site % 5) + rng.below(4)
    top = 8 * (site / 5) + rng.below(4)
    right = left + rng.below(5)
    bottom = top + rng.below(5)
    from = (max(left, 10) - 10, max(top, 10) - 10)
    to = (min(right, 29) - 10, min(bottom, 29) - 10)
    first = rng.between(1, 7)
    for slice in first..=first + rng.below(3) {
      whole.push(box("{site}", slice, (left, top), (right, bottom)))
      if 3 <= slice <= 7 and from.0 <= to.0 and from.1 <= to.1 {
        imaged.push(box("{site}", slice - 2, from, to))
      }
    }
  }

  frames = "--frame {rng.between(3, 20)}x{rng.between(3, 20)} --depth {rng.between(1, 5)}"
  block = "--x 10-29 --y 10-29 --slices 3-7"
  with_tool(() => {
    truth = run_command("- {frames} {block}", input: stack_of(9, whole, side: 40)).stdout
    report = run_command("- {frames}", input: stack_of(5, imaged)).stdout
    warned_of = report.lines()[1].strip_prefix(warning)?.to_int() else 0
    expect total_in(truth) <= total_in(report) <= total_in(truth) + warned_of
  })
}

test "an id that would look like another is refused, with or without a ruling" with scenarios {
  outlines = [
    box(`a\u200e`, 2, (5, 5), (9, 9)),
    box("a", 2, (20, 20), (24, 24)),
    box("b", 3, (5, 5), (9, 9)),
  ]

  input = stack_of(5, outlines, side: 40)
  with_tool(() => {
    ran = run_command("-", input: input)
    expect ran.exit_code == 1 and ran.stdout == ""
    expect ran.stderr.contains("slice 2") and ran.stderr.contains("U+200E")
    expect run_with_rulings("", input, `{"cut": [["a@2", "b@3"]]}`) == ran
  })
}
