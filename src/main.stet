// The command line, and the loop that reads commands.
import cli
import io
import terminal
import ./command as commands
import ./session { Session }
import ./view { Screen }

// Previews frames on a 3-3-2 framebuffer with ordered dithering. Type help for the commands.
data Options {
  file: cli.File?,             // a frame to load first
  color: ColorChoice = :auto,  // whether to draw colored blocks, or else print numbers
}

Options is cli.Cli { file as "FILE", color as "--color" }

type ColorChoice = auto | on | off

// This is asked for each command, since the terminal may have been resized.
fn current_screen(color: ColorChoice) -> Screen {
  Screen {
    palette: match color {
      :auto => terminal.palette(:output)
      :on => :true_color
      :off => :plain
    },
    columns: terminal_columns(),
  }
}

fn terminal_columns() -> Int? {
  if not Terminal.is_terminal(:output) { return none }
  if Terminal.size(:output) is :ok(columns, _) { columns } else { none }
}

type Outcome = done | refused | quit

fn run_line(edit session: Session, line: Str, color: ColorChoice) -> Outcome {
  {
    command = commands.parse(line) else return :done
    session.run(command, current_screen(color))
    if command is :quit { :quit } else { :done }
  } catch e {
    io.print_error("dither: {e}")
    :refused
  }
}

// Runs every line of standard input, and returns 1 if any was refused, so that a script can tell.
fn run_plain_lines(edit session: Session, color: ColorChoice) -> u8 {
  var input = io.stdin(), exit_code: u8 = 0
  while input.read_line() is some(line) {
    match run_line(edit session, line.utf8_lossy(), color) {
      :done => {}
      :refused => exit_code = 1
      :quit => break
    }
  }

  exit_code
}

fn run(options: Options) -> u8 {
  var session = Session()
  if options.file is some(file) {
    session.run(:load(file.text()), current_screen(options.color))
  }

  run_plain_lines(edit session, options.color)
}

fn main() -> u8 {
  options = cli.read<Options>("dither") catch e { return cli.report(e) }
  run(options) catch e {
    io.print_error("dither: {e}")
    2
  }
}
