// Generated crowds, whose whole reports are compared with the models, and with each other.
import server/scenarios { run_command }
import ../crowds { Crowd }
import ../link_model { model_labels }
import ../links { Linking }
import ../main { with_tool }
import ../report_model
import ./runs { rows_under, run_with_rulings }

type MinPixels = Int where 1 <= it <= 40

// The crowd's linking, without the cuts that don't hold. Those are tried in cuts.tests.
fn holding_rulings(crowd: Crowd, seed: Int) -> Linking {
  var linking = crowd.linking(seed)
  labels = model_labels(crowd.outlines(), linking)
  linking.rulings.retain((pair, ruling) => ruling is :join or labels[pair.0] != labels[pair.1])
  linking
}

// Compares the report with the models, and checks that it shows each outline once. A linking is
// passed as both --overlap and --rulings.
fn check_report(crowd: Crowd, linking: Linking? = none, min_pixels: MinPixels? = none) {
  var options = crowd.options()
  if min_pixels is some(pixels) { options.add(" --min-pixels {pixels}") }
  ran = if linking is some(Linking { min_overlap, rulings }) {
    run_with_rulings("{options} --overlap {min_overlap}", crowd.file(), crowd.rulings_file(rulings))
  } else {
    run_command("- {options}", input: crowd.file())
  }

  expect ran.exit_code == 0 and ran.stderr == ""
  expect ran.stdout.lines().map(line => line.words().list().join(" "))
    == report_model.lines(crowd, linking, min_pixels)

  var shown = rows_under("Cells", ran.stdout).flat_map(row => row[2..])
  if min_pixels is not none {
    shown.append(rows_under("Specks", ran.stdout).map(row => row[0]))
  }

  expect shown.sorted() == crowd.outlines().map(outline => outline.name()).sorted()
}

// These are separate tests so that each gets a full share of generated crowds.
test "a crowd's whole report matches the models, under any frames" (seed: Int) with scenarios {
  with_tool(() => check_report(Crowd(seed)))
}

test "the whole report matches under any overlap and rulings" (seed: Int) with scenarios {
  crowd = Crowd(seed)
  with_tool(() => check_report(crowd, holding_rulings(crowd, seed)))
}

test "the whole report matches with specks left out" (seed: Int, min_pixels: MinPixels)
    with scenarios {
  crowd = Crowd(seed)
  with_tool(() => check_report(crowd, holding_rulings(crowd, seed), min_pixels))
}

test "--min-pixels only removes whole cells, and refuses the same rulings" (
  seed: Int,
  min_pixels: MinPixels,
) with scenarios {
  crowd = Crowd(seed)
  linking = holding_rulings(crowd, seed)
  options = "{crowd.options()} --overlap {linking.min_overlap}"
  sifting = "{options} --min-pixels {min_pixels}"
  all_answers = crowd.rulings_file(crowd.linking(seed).rulings)
  answers = crowd.rulings_file(linking.rulings)
  with_tool(() => {
    expect run_with_rulings(sifting, crowd.file(), all_answers).stderr
      == run_with_rulings(options, crowd.file(), all_answers).stderr

    whole = run_with_rulings(options, crowd.file(), answers).stdout
    sifted = run_with_rulings(sifting, crowd.file(), answers).stdout
    specks = rows_under("Specks", sifted).map(row => row[0])
    for title in ["Cells", "Borderline decisions"] {
      expect rows_under(title, sifted)
        == rows_under(title, whole).filter(row => not specks.has(row[0]))
    }
  })
}
