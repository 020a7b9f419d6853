// Helpers for the tests that run the real main on a simulated machine.
import io
import server/scenarios { main_host, run_command }
import ./main

// Runs the scene on a machine that starts with these names and contents.
pub fn with_files(files: [(Str, Str)], scene: fn()) {
  contents = files.map(((name, text)) => (name, text.bytes))
  scenarios.run(main.main, autostart: false, files: contents, scene)
}

// Changes files as another program would.
pub fn on_disk(change: fn() fails io.Error) {
  main_host().run_function(() => change() catch e { panic("{e}") })
}

pub fn all_files() -> Map<Text, List<u8>> { main_host().edit_disk((edit disk) => copy disk.files) }

// Returns what the commands print, given that they all succeed.
pub fn output(commands: Str) -> Text {
  result = run_command("", input: commands)
  expect result.stderr == "" and result.exit_code == 0
  result.stdout
}

// Expects that many commands to be refused for this reason, with every file and folder left as it
// was.
pub fn check_refused(commands: [u8], reason: Str, times: Int = 1) {
  files = all_files()
  folders = main_host().edit_disk((edit disk) => copy disk.folders)
  result = run_command("", input: commands)
  expect result.exit_code == 1 and result.stderr == "dither: {reason}\n".repeat(times)
  expect not result.stdout.contains("saved")
  expect all_files() == files
  expect main_host().edit_disk((edit disk) => copy disk.folders) == folders
}

// A run that loads and saves makes fewer than this. A test that pauses at each of them expects
// never to reach the last, so that none is left out.
pub const max_file_operations = 80
