// The file that keeps typed commands between sessions. The program works without it, so a failure
// only gets a warning, and the file is then left alone for the rest of the session.
import io
import settings
import system
import extra/prompt
import ./problems

pub type History { has_failed: Bool }

pub fn History.new() -> History { History { has_failed: false } }

// Returns the saved entries, oldest first.
pub fn History.load(edit self) -> List<Text> {
  contents = io.read("{history_folder()}/history") catch e {
    if e is not io.Error(io.Error { reason: :missing, .. }) { @give_up("{e}") }
    return []
  }

  prompt.parse_history(contents, system.no_limit)
}

// A line is appended once it's typed, so that sessions can share the file and a kill loses nothing.
pub fn History.add(edit self, line: Str) {
  if @has_failed { return }
  {
    // With `inside`, a link can't lead the write out of the folder.
    file = history_folder().inside("history") else panic("the history's name isn't valid")
    io.append_lines(file, prompt.encode_history_entry(line), wait: 2s)
  } catch e {
    @give_up("{e}")
  }
}

fn History.give_up(edit self, reason: Str) {
  problems.report("this session's history won't be saved: {reason}")
  @has_failed = true
}

// Makes the folder if it's missing.
fn history_folder() -> Path {
  folder = settings.path("XDG_STATE_HOME/dither")
    else settings.path("LOCALAPPDATA/dither")
    else settings.path("HOME/.local/state/dither")
    else fail settings.invalid("HOME", "it isn't set")
  io.make_private_folders(folder)
  folder
}
