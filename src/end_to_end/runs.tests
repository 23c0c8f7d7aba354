// Runs the real command on a simulated machine, and reads what it printed.
import server/scenarios { CommandResult, run_command, write_file }

pub fn output_of(options: Str) -> Text {
  ran = run_command("tissue.json {options}")
  expect ran.exit_code == 0 and ran.stderr == ""
  ran.stdout
}

pub fn run_with_rulings(options: Str, input: Str, answers: Str) -> CommandResult {
  write_file("rulings.json", answers)
  run_command("- {options} --rulings rulings.json", input: input)
}

pub fn printed(report: Str) -> CommandResult {
  CommandResult { exit_code: 0, stdout: "{report}\n" }
}

// The words in a section's rows, without its header.
pub fn rows_under(title: Str, report: Str) -> List<List<Text>> {
  lines = report.lines()
  start = lines.find(title) else panic("the report has this section")
  below = lines[start + 2..]
  below[..below.find("") else below.size].map(line => line.words().map(word => "{word}"))
}
