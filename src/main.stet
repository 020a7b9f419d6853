// The command line.
import cli
import ./history
import ./names { FileName }
import ./problems
import ./repl { ColorChoice }
import ./session { Session }

// Previews frames on a 3-3-2 framebuffer with ordered dithering. Type help for the commands.
data Options {
  file: cli.File?,             // a PNG or a hex frame to load first
  color: ColorChoice = :auto,  // whether to draw colored blocks, or else print numbers
}

Options is cli.Cli { file as "FILE", color as "--color" }

// The limits in package.stet allow any file, so this is what keeps other code from writing one.
claim never uses files except [
  files.read,
  session.Session.save,
  history.History.load,
  history.History.add,
]

fn run(options: Options) -> u8 {
  var session = Session()
  if options.file is some(file) {
    session.run(:load(FileName.of_argument(file.text())), repl.current_screen(options.color))
  }

  repl.run(edit session, options.color)
}

fn main() -> u8 {
  options = cli.read<Options>("dither") catch e { return cli.report(e) }
  run(options) catch e {
    problems.report("{e}")
    2
  }
}
