// The command line.
import cli
import io
import terminal
import ./frame as frames
import ./presets { Preset }
import ./preview { Preview }
import ./view { Screen }

// Previews a frame on a 3-3-2 framebuffer with ordered dithering.
data Options {
  file: cli.File,              // the frame to load
  color: ColorChoice = :auto,  // whether to draw colored blocks, or else print numbers
}

Options is cli.Cli { file as "FILE", color as "--color" }

type ColorChoice = auto | on | off

fn current_screen(color: ColorChoice) -> Screen {
  Screen {
    palette: match color {
      :auto => terminal.palette(:output)
      :on => :true_color
      :off => :plain
    },
  }
}

fn main() -> u8 {
  options = cli.read<Options>("dither") catch e { return cli.report(e) }
  frame = frames.parse(io.read_text(options.file.path())) catch e {
    return io.report(2, "dither: {e}")
  }

  preview = Preview(frame, Preset.bayer4.matrix())
  view.print_picture(preview, current_screen(options.color))
  view.print_errors(preview)
  0
}
