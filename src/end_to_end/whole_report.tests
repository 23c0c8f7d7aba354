// Generated crowds, whose whole reports are compared with the models, and with each other.
import server/scenarios { run_command }
import ../crowds { Crowd }
import ../links { Linking }
import ../main { with_tool }
import ../report_model
import ../sketches { model_labels }
import ./runs { rows_under, run_with_rulings }

type MinPixels = Int where 1 <= it <= 40

// The crowd's linking, without the cuts that don't hold. Those are tried in cuts.tests.
fn holding_rulings(crowd: Crowd, seed: Int) -> Linking {
  var linking = crowd.linking(seed)
  labels = model_labels(crowd.outlines(), linking)
  linking.rulings.retain((pair, ruling) => ruling is :join or labels[pair.0] != labels[pair.1])
  linking
}

test "a crowd's whole report matches the models, under any options" (seed: Int) with scenarios {
  crowd = Crowd(seed)
  with_tool(() => {
    ran = run_command("- {crowd.options()}", input: crowd.file())
    expect ran.exit_code == 0 and ran.stderr == ""
    expect ran.stdout.lines().map(line => line.words().list().join(" "))
      == report_model.lines(crowd)
  })
}

test "a crowd's whole report matches the models, under any overlap and rulings" (seed: Int)
    with scenarios {
  crowd = Crowd(seed)
  outlines = crowd.outlines()
  linking = holding_rulings(crowd, seed)
  options = "{crowd.options()} --overlap {linking.min_overlap}"
  with_tool(() => {
    ran = run_with_rulings(options, crowd.file(), crowd.rulings_file(linking.rulings))
    expect ran.exit_code == 0 and ran.stderr == ""
    expect ran.stdout.lines().map(line => line.words().list().join(" "))
      == report_model.lines(crowd, linking) + report_model.ruling_lines(outlines, linking)
  })
}

test "a crowd's whole report matches the models, and shows each outline once, without its specks" (
  seed: Int,
  min_pixels: MinPixels,
) with scenarios {
  crowd = Crowd(seed)
  outlines = crowd.outlines()
  linking = holding_rulings(crowd, seed)
  options = "{crowd.options()} --overlap {linking.min_overlap} --min-pixels {min_pixels}"
  with_tool(() => {
    ran = run_with_rulings(options, crowd.file(), crowd.rulings_file(linking.rulings))
    expect ran.exit_code == 0 and ran.stderr == ""
    expect ran.stdout.lines().map(line => line.words().list().join(" "))
      == report_model.lines(crowd, linking, min_pixels)
        + report_model.ruling_lines(outlines, linking)

    in_cells = rows_under("Cells", ran.stdout).flat_map(row => row[2..])
    specks = rows_under("Specks", ran.stdout).map(row => row[0])
    expect (in_cells + specks).sorted() == outlines.map(outline => outline.name()).sorted()
  })
}

test "--min-pixels only removes whole cells, and refuses the same rulings" (
  seed: Int,
  min_pixels: MinPixels,
) with scenarios {
  crowd = Crowd(seed)
  linking = holding_rulings(crowd, seed)
  options = "{crowd.options()} --overlap {linking.min_overlap}"
  sifting = "{options} --min-pixels {min_pixels}"
  all_answers = crowd.rulings_file(crowd.linking(seed).rulings)
  answers = crowd.rulings_file(linking.rulings)
  with_tool(() => {
    expect run_with_rulings(sifting, crowd.file(), all_answers).stderr
      == run_with_rulings(options, crowd.file(), all_answers).stderr

    whole = run_with_rulings(options, crowd.file(), answers).stdout
    sifted = run_with_rulings(sifting, crowd.file(), answers).stdout
    specks = rows_under("Specks", sifted).map(row => row[0])
    for title in ["Cells", "Borderline decisions"] {
      expect rows_under(title, sifted)
        == rows_under(title, whole).filter(row => not specks.has(row[0]))
    }
  })
}
