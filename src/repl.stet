// The loops that read commands, from a person at a terminal or else from a script.
import io
import screen_io
import terminal
import extra/prompt
import ./command as commands { MatrixChoice }
import ./history { History }
import ./keyboard { Utf8Keys }
import ./presets { Preset }
import ./problems
import ./session { Session }
import ./view { Screen }

pub type ColorChoice = auto | on | off

// This is asked for each command, since the terminal may have been resized.
pub fn current_screen(color: ColorChoice) -> Screen {
  Screen {
    palette: match color {
      :auto => terminal.palette(:output)
      :on => :true_color
      :off => :plain
    },
    columns: terminal_columns(),
  }
}

fn terminal_columns() -> Int? {
  if not Terminal.is_terminal(:output) { return none }
  if Terminal.size(:output) is :ok(columns, _) { columns } else { none }
}

// Reads commands until the user leaves, and returns the exit code.
pub fn run(edit session: Session, color: ColorChoice) -> u8 {
  if current_screen(color).palette is :ansi16 | :ansi256 {
    Console.print("Colors are approximate here. If this terminal has 24-bit color, use --color on.")
  }

  if Terminal.is_terminal(:input) {
    run_at_terminal(edit session, color)
  } else {
    run_plain_lines(edit session, color, :script)
  }
}

// Greets a person, who gets the prompt if their terminal can edit a line, and otherwise plain
// lines.
fn run_at_terminal(edit session: Session, color: ColorChoice) -> u8 {
  var history = History()
  earlier_lines = history.load()
  has_editor = can_edit_lines()
  Console.print(greeting(has_editor))
  if not has_editor { return run_plain_lines(edit session, color, :person) }

  run_prompt(edit session, color, edit history, earlier_lines) catch terminal.NoTerminal(_) {
    // The terminal has gone since it was tried, so whatever is left has to be read without it.
    return run_plain_lines(edit session, color, :person)
  }

  0
}

// Opens the terminal as the prompt would, and asks nothing.
fn can_edit_lines() -> Bool {
  terminal.prompt(_ => true) catch terminal.NoTerminal(_) { false }
}

table greeting(can_recall: Bool) -> Str {
  true  => "Type help for the commands. Up recalls an earlier one, and Ctrl-D leaves."
  false => "Type help for the commands. Ctrl-D leaves."
}

// Runs each line that's typed in the line editor, until the user leaves.
fn run_prompt(
  edit session: Session,
  color: ColorChoice,
  edit history: History,
  take earlier_lines: List<Text>,
) {
  // A line goes to the history first, so it's kept even if its command is refused or never ends.
  claim before run_line(_, typed, _, _) { last History.add(_, typed) returned _ }

  var input = prompt.Input.new("dither> ", earlier_lines)
  loop {
    entered = terminal.prompt(provider => with screen_io.ScreenIo = provider {
      with screen_io.ScreenIo = Utf8Keys {} { input.read() }
    })

    match entered {
      :text(line) => {
        history.add(line)
        match run_line(edit session, line, color, may_save: true) {
          :done | :refused => {}
          :wants_menu => pick_matrix(edit session, edit input, color)
          :quit => return
        }
      }
      :interrupted => {}
      :eof => return
    }
  }
}

// For a custom matrix, this starts the next command for the user to finish, so that it's edited and
// recalled like any other.
fn pick_matrix(edit session: Session, edit input: prompt.Input, color: ColorChoice) {
  index = ask_for_matrix(session.matrix) else return
  if Preset.all.get(index) is some(preset) {
    session.run(:matrix(:preset(preset)), current_screen(color))
  } else {
    Console.print("Type each of 0 to n²−1 once, row by row, as in 0 2 / 3 1.")
    input.set_text("matrix ")
  }
}

// The menu has the presets and then "custom". Returns none if the user backs out.
fn ask_for_matrix(current: MatrixChoice) -> Size? {
  var choices = Preset.all.map(preset => "{preset.name.pad_end(8)} {preset.description}")
  choices.push("custom   type your own")
  var menu = prompt.Menu.new("Threshold matrix", choices)
  menu.set_cursor(if current is :preset(preset) { Int(preset) } else { Preset.all.size })
  terminal.prompt(provider => with screen_io.ScreenIo = provider {
    menu.select() catch screen_io.Interrupted(_) { none }
  })
}

type Author = person | script

// Runs every line of standard input, and returns 1 if any was refused, so that a script can tell.
fn run_plain_lines(edit session: Session, color: ColorChoice, author: Author) -> u8 {
  // A script can't see that a line was refused, so it would go on to save the wrong picture.
  claim before Session.save { author is :person or were_only_saves_refused() }

  var input = io.stdin(), exit_code: u8 = 0, may_save = true
  while input.read_line() is some(bytes) {
    invariant if may_save { author is :person or were_only_saves_refused() }

    line = bytes.utf8_lossy()
    match run_line(edit session, line, color, may_save) {
      :done => {}
      :refused => {
        exit_code = 1
        if author is :script and not commands.is_save(line) { may_save = false }
      }
      :wants_menu => Console.print(commands.matrix_help())
      :quit => break
    }
  }

  exit_code
}

spec fn were_only_saves_refused() -> Bool {
  every run_line(_, line, _, _) returned outcome {
    outcome is not :refused or commands.is_save(line)
  }
}

type Outcome = done | refused | wants_menu | quit

type LateSave {}

LateSave is Shown {
  fn text(self) -> Text {
    "an earlier line was refused, so this script saves nothing more"
  }
}

// Carries out a line, or else reports why it's refused.
fn run_line(edit session: Session, line: Str, color: ColorChoice, may_save: Bool) -> Outcome {
  claim if result is :refused { identical(session, old session) }

  {
    // This comes first, so that it's the reason whatever else is wrong with the save.
    if not may_save and commands.is_save(line) { fail LateSave {} }
    command = commands.parse(line) else return :done
    session.run(command, current_screen(color))
    match command {
      :matrix_menu => :wants_menu
      :quit => :quit
      else => :done
    }
  } catch e {
    problems.report("{e}")
    :refused
  }
}
