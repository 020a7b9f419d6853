// Checks all that a script prints, with each of its lines written beside the answer to it.
import server/scenarios { CommandResult, run_command }

pub type Answer = prints(Str) | refused(reason: Str) | nothing

pub fn check_script(lines: [(Str, Answer)]) {
  expect run_command("", input: script(lines)) == expected_result(lines, "")
}

// The same, with a file on the command line, which is `shown` before the first line runs.
pub fn check_script_on(file: Str, shown: Str, lines: [(Str, Answer)]) {
  expect run_command("'{file}'", input: script(lines)) == expected_result(lines, "{shown}\n")
}

fn script(lines: [(Str, Answer)]) -> Text { lines.map(((line, _)) => "{line}\n").join("") }

fn expected_result(lines: [(Str, Answer)], printed_first: Str) -> CommandResult {
  var expected = CommandResult { stdout: printed_first }
  for (_, answer) in lines {
    match answer {
      :prints(text) => expected.stdout += "{text}\n"
      :refused(reason) => {
        expected.stderr += "dither: {reason}\n"
        expected.exit_code = 1
      }
      :nothing => {}
    }
  }

  expected
}
