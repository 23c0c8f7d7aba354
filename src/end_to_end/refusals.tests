// Each way in which a run can fail: its options, its outlines, its rulings and its output.
import server/scenarios { CommandResult, run_command, start_command, write_file }
import ../main { with_tool }
import ./files { box, dot, fork, stack_of, tissue }
import ./runs { output_of, run_with_rulings }

test "each failure has its exit code" with scenarios {
  with_tool(() => {
    expect run_command("x")
      == CommandResult { exit_code: 2, stderr: "cellcount: \"x\": no such file or folder\n" }
    expect run_command("tissue.json --slices 0-2") == CommandResult {
      exit_code: 2,
      stderr: "cellcount: --slices 0-2 is outside the image, which has 1-4\n",
    }

    expect run_command("-", input: tissue.utf8_lossy().replace(`"slices": 4`, `"slices": 2`))
      == CommandResult {
        exit_code: 1,
        stderr: "cellcount: outline round@3: the image's last slice is 2\n",
      }

    for options in [
      "--frame 0x5", "--frame 5", "--x 9-3", "--x 3-", "--depth 0", "--step 300x300",
    ] {
      ran = run_command("tissue.json {options}")
      expect ran.exit_code == 2 and ran.stdout == ""
    }
  })
}

test "--overlap is a whole number from 0 to 100" with scenarios {
  with_tool(() => {
    expect output_of("--overlap 100").starts_with("7 outlines")
    for value in ["101", "-1", "50.5", "50%", "1e1", "0x10", "half", ""] {
      ran = run_command("tissue.json --overlap={value}")
      expect ran.exit_code == 2 and ran.stdout == "" and ran.stderr.contains("--overlap")
    }
  })
}

test "--min-pixels is a whole number from 1 to 100,000,000" with scenarios {
  with_tool(() => {
    expect output_of("--min-pixels 100000000")
      .starts_with("7 outlines, 0 cells, 0 counted, 0 links to review, 7 specks left out\n")
    for value in ["0", "100000001", "-1", "5.5", "1e1", "0x10", "1,000", "few", ""] {
      ran = run_command("tissue.json --min-pixels={value}")
      expect ran.exit_code == 2 and ran.stdout == "" and ran.stderr.contains("--min-pixels")
    }
  })
}

test "a step that's less than the frame is refused" with scenarios {
  input = stack_of(5, [box("a", 2, (2, 2), (5, 5))])
  with_tool(() => {
    expect run_command("- --frame 10x10 --step 10x9", input: input) == CommandResult {
      exit_code: 2,
      stderr: "cellcount: --step is less than the frame's size, so frames would overlap\n",
    }
  })
}

test "no option can be given twice, even with the same value" with scenarios {
  options = [
    ("--frame", "50x50"),
    ("--step", "60x60"),
    ("--depth", "2"),
    ("--x", "0-99"),
    ("--y", "0-99"),
    ("--slices", "2-4"),
    ("--overlap", "0"),
    ("--rulings", "rulings.json"),
    ("--min-pixels", "5"),
  ]

  once = options.map(((name, value)) => "{name} {value}").join(" ")
  with_tool(() => {
    write_file("rulings.json", "\{}")
    expect output_of(once).starts_with("7 outlines")
    for (name, value) in options {
      for separator in [" ", "="] {
        ran = run_command("{name}{separator}{value} tissue.json {once}")
        expect ran.exit_code == 2 and ran.stdout == ""
        expect ran.stderr.contains("{name} was given twice")
      }
    }
  })
}

test "a second file of rulings is refused, so that neither is ignored" with scenarios {
  input = stack_of(5, [box("a", 2, (2, 2), (6, 6)), box("b", 3, (2, 2), (6, 6))], side: 40)
  with_tool(() => {
    write_file("rulings.json", `{"cut": [["a@2", "b@3"]]}`)
    write_file("more.json", "\{}")
    ran = run_command("- --rulings rulings.json --rulings more.json", input: input)
    expect ran.exit_code == 2 and ran.stdout == ""
    expect ran.stderr.contains("--rulings was given twice")
  })
}

test "a speck still has to be a valid outline" with scenarios {
  input =
    stack_of(5, [box("a", 2, (2, 2), (6, 6)), each(dot("stray", 2, (25, 3)), dot("a", 2, (9, 9)))])
  with_tool(() => {
    ran = run_command("- --min-pixels 5", input: input)
    expect ran.exit_code == 1 and ran.stdout == "" and ran == run_command("-", input: input)
  })
}

test "an id that would look like another is refused, with or without a ruling" with scenarios {
  outlines = [
    box(`a\u200e`, 2, (5, 5), (9, 9)),
    box("a", 2, (20, 20), (24, 24)),
    box("b", 3, (5, 5), (9, 9)),
  ]

  input = stack_of(5, outlines, side: 40)
  with_tool(() => {
    ran = run_command("-", input: input)
    expect ran.exit_code == 1 and ran.stdout == ""
    expect ran.stderr.contains("slice 2") and ran.stderr.contains("U+200E")
    expect run_with_rulings("", input, `{"cut": [["a@2", "b@3"]]}`) == ran
  })
}

test "an id with a private-use character that the report can't print is refused" with scenarios {
  input = stack_of(5, [box(`a\udbff\ude80`, 2, (2, 2), (5, 5))])
  with_tool(() => {
    ran = run_command("-", input: input)
    expect ran.exit_code == 1 and ran.stdout == "" and ran.stderr.contains("U+10FE80")
  })
}

test "an unreadable rulings file is exit 2" with scenarios {
  with_tool(() => {
    expect run_command("tissue.json --rulings x")
      == CommandResult { exit_code: 2, stderr: "cellcount: \"x\": no such file or folder\n" }
  })
}

test "faulty rulings print no report" with scenarios {
  ring = stack_of(5, fork() + [box("base", 4, (2, 2), (12, 6))])
  (answers, message) = each(
    (`{"cut": [["top@2", "right@3"]]}`, "top@2 - left@3 - base@4 - right@3\n"),
    (`{"join": [["top@2", "b@4"]]}`, "no outline is named b@4\n"),
    (`{"joins": []}`, "joins"),
  )

  with_tool(() => {
    ran = run_with_rulings("", ring, answers)
    expect ran.exit_code == 1 and ran.stdout == "" and ran.stderr.contains(message)
  })
}

test "a reader that goes away ends the tool with 141" with scenarios {
  with_tool(() => {
    process = start_command("tissue.json")
    process.close_output()
    expect process.wait_for_exit(1m) == 141
  })
}
