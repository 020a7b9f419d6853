// The loops that read commands, from a person at a terminal or else from a script.
import io
import screen_io
import terminal
import extra/prompt
import ./command as commands
import ./history { History }
import ./session { Session }
import ./view { Screen }

pub type ColorChoice = auto | on | off

// This is asked for each command, since the terminal may have been resized.
pub fn current_screen(color: ColorChoice) -> Screen {
  Screen {
    palette: match color {
      :auto => terminal.palette(:output)
      :on => :true_color
      :off => :plain
    },
    columns: terminal_columns(),
  }
}

fn terminal_columns() -> Int? {
  if not Terminal.is_terminal(:output) { return none }
  if Terminal.size(:output) is :ok(columns, _) { columns } else { none }
}

// Reads commands until the user leaves, and returns the exit code.
pub fn run(edit session: Session, color: ColorChoice) -> u8 {
  if not Terminal.is_terminal(:input) { return run_plain_lines(edit session, color) }
  run_prompt(edit session, color) catch terminal.NoTerminal(_) {
    return run_plain_lines(edit session, color)
  }

  0
}

fn run_prompt(edit session: Session, color: ColorChoice) {
  var history = History()
  var input = prompt.Input.new("dither> ", history.load())
  Console.print("Type help for the commands. Up recalls an earlier one, and Ctrl-D leaves.")
  loop {
    match terminal.prompt(provider => with screen_io.ScreenIo = provider { input.read() }) {
      :text(line) => {
        history.add(line)
        if run_line(edit session, line, color) is :quit { return }
      }
      :interrupted => {}
      :eof => return
    }
  }
}

// Runs every line of standard input, and returns 1 if any was refused, so that a script can tell.
fn run_plain_lines(edit session: Session, color: ColorChoice) -> u8 {
  var input = io.stdin(), exit_code: u8 = 0
  while input.read_line() is some(line) {
    match run_line(edit session, line.utf8_lossy(), color) {
      :done => {}
      :refused => exit_code = 1
      :quit => break
    }
  }

  exit_code
}

type Outcome = done | refused | quit

fn run_line(edit session: Session, line: Str, color: ColorChoice) -> Outcome {
  {
    command = commands.parse(line) else return :done
    session.run(command, current_screen(color))
    if command is :quit { :quit } else { :done }
  } catch e {
    io.print_error("dither: {e}")
    :refused
  }
}
