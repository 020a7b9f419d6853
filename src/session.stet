// What the user has loaded and chosen, and what each command does with it.
import io
import system
import ./command as commands { Command, MatrixChoice }
import ./frame as frames { Frame }
import ./preview { Preview }
import ./view { Screen }

pub type Session { frame: Frame? = none, matrix: MatrixChoice = :preset(:bayer4) }

pub fn Session.new() -> Session { Session {} }

pub type Refusal = no_frame | cannot_load(Text)

pub Refusal is Shown {
  fn text(self) -> Text {
    match self {
      :no_frame => "no frame is loaded; type load FILE"
      :cannot_load(message) => message
    }
  }
}

pub fn Session.run(edit self, command: Command, screen: Screen) {
  claim if fails { identical(self, old self) }

  match command {
    :load(name) => {
      @frame = read_frame(name)
      @show_change(screen)
    }
    :matrix(choice) => {
      @matrix = choice
      @show_change(screen)
    }
    :show => @show(@loaded_frame(), screen)
    :help => Console.print(commands.help())
    :quit => {}
  }
}

// The name comes from the person at the keyboard, who may load any file that they can read.
fn read_frame(name: Str) -> Frame {
  text = io.read_text(system.any_path(name)) catch e { fail Refusal.cannot_load("{e}") }
  frames.parse(text) catch e { fail Refusal.cannot_load("\"{name}\": {e}") }
}

fn Session.loaded_frame(self) -> read Frame { @frame else fail Refusal.no_frame }

// Settings can be changed before there's a frame to show them on.
fn Session.show_change(self, screen: Screen) {
  if @frame is some(frame) { @show(frame, screen) } else { Console.print(@matrix.name()) }
}

fn Session.show(self, frame: Frame, screen: Screen) {
  preview = Preview(frame, @matrix.matrix())
  Console.print("{frame.width}×{frame.height()}, {@matrix.name()}")
  view.print_picture(preview, screen)
  view.print_errors(preview)
}
