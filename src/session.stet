// What the user has loaded and chosen, and what each command does with it.
import io
import ./command as commands { Command, MatrixChoice }
import ./dither { is_right_level }
import ./formats { Format }
import ./frame as frames { Frame }
import ./gamma as gammas { Gamma }
import ./grid { Area }
import ./matrix { Matrix }
import ./names { Destination, FileName }
import ./pixel { Channel, unpack }
import ./png
import ./preview { Preview }
import ./saving { SaveRefusal }
import ./source as sources { Source }
import ./view { Panel, Screen }

// A frame, where it came from, and the part of it that's being looked at.
type Artwork { frame: Frame, source: Source, area: Area }
  claim @frame.contains(@area)

pub type Session {
  artwork: Artwork? = none,
  pub readonly matrix: MatrixChoice = :preset(:bayer4),
  gamma: Gamma = 1,
}

pub fn Session.new() -> Session { Session {} }

pub type Refusal = no_frame | cannot_load(Text) | outside_frame(width: Size, height: Size)

pub Refusal is Shown {
  fn text(self) -> Text {
    match self {
      :no_frame => "no frame is loaded; type load FILE"
      :cannot_load(message) => message
      :outside_frame(width, height) => "that crop doesn't fit in the {width}×{height} frame"
    }
  }
}

pub fn Session.run(edit self, command: Command, screen: Screen) {
  claim if fails { identical(self, old self) }
  claim if succeeds { is_carried_out(command, old self, self) }
  claim if succeeds { is_possible(command, old self) }
  claim if fails {
    command is :load(_) | :save(_) or not is_possible(command, old self)
  }

  match command {
    :load(name) => {
      @artwork = read_artwork(name)
      @show_change(screen)
    }
    :matrix(choice) => {
      @matrix = choice
      @show_change(screen)
    }
    :crop(area) => {
      edit artwork = @artwork else fail Refusal.no_frame
      artwork.crop(area)
      @show_change(screen)
    }
    :gamma(gamma) => {
      @gamma = gamma
      @show_change(screen)
    }
    :save(destination) => @save(@loaded(), destination)
    :show => @show(@loaded(), [@matrix], screen)
    :compare(left, right) => @show(@loaded(), [left else @matrix, right], screen)
    :error(channels) => @show_error_maps(@loaded(), channels, screen)
    :help => Console.print(commands.help())
    :matrix_menu | :quit => {}  // These are for the loop that reads commands.
  }
}

// True if the command has set what it's for, and nothing else.
spec fn is_carried_out(command: Command, before: Session, after: Session) -> Bool {
  match command {
    :load(_) => after.artwork is some(artwork)
      and artwork.area == artwork.frame.whole_area()
      and identical(after, Session { ..before, artwork })
    :crop(area) => before.artwork is some(loaded)
      and after.artwork is some(artwork)
      and artwork.frame == loaded.frame
      and identical(artwork.source, loaded.source)
      and artwork.area == (area else loaded.frame.whole_area())
      and identical(after, Session { ..before, artwork })
    :matrix(matrix) => identical(after, Session { ..before, matrix })
    :gamma(gamma) => identical(after, Session { ..before, gamma })
    :save(_) | :show | :compare(_, _) | :error(_) | :help | :matrix_menu | :quit =>
      identical(after, before)
  }
}

// True if the session has what the command needs. A load or a save may still fail, for its file.
spec fn is_possible(command: Command, session: Session) -> Bool {
  match command {
    :crop(some(area)) => session.artwork is some(artwork) and artwork.frame.contains(area)
    :crop(none) | :save(_) | :show | :compare(_, _) | :error(_) => session.artwork is not none
    :load(_) | :matrix(_) | :gamma(_) | :help | :matrix_menu | :quit => true
  }
}

fn read_artwork(name: FileName) -> Artwork {
  path = name.path()
  {
    (source, contents) = sources.read(path)
    frame = if png.has_signature(contents) {
      png.decode(contents)
    } else {
      frames.parse(contents.utf8() else fail io.error(path, :not_utf8))
    }

    Artwork { area: frame.whole_area(), frame, source }
  } catch e {
    fail Refusal.cannot_load(if e is io.Error(_) { "{e}" } else { "\"{name}\": {e}" })
  }
}

fn Artwork.crop(edit self, crop: Area?) {
  area = crop else @frame.whole_area()
  if not @frame.contains(area) { fail Refusal.outside_frame(@frame.width, @frame.height) }
  @area = area
}

fn Artwork.describe(self) -> Text {
  size = "{@frame.width}×{@frame.height}"
  if @area == @frame.whole_area() { return size }
  "{@area.width}×{@area.height} at {@area.x},{@area.y} of {size}"
}

fn Session.loaded(self) -> read Artwork { @artwork else fail Refusal.no_frame }

// Settings can be changed before there's a frame to show them on.
fn Session.show_change(self, screen: Screen) {
  if @artwork is some(artwork) {
    @show(artwork, [@matrix], screen)
  } else {
    Console.print("gamma {@gamma}, {@matrix.name()}")
  }
}

// True if each sample comes from its own pixel of the loaded frame, through the gamma curve and
// then the matrix entry for that pixel's place in the whole frame.
spec fn is_preview_of(preview: Preview, artwork: Artwork, gamma: Gamma, matrix: Matrix) -> Bool {
  area = artwork.area
  preview.area == area
    and preview.samples.width == area.width
    and preview.samples.height == area.height
    and every y in 0..area.height, x in 0..area.width, channel: Channel {
      loaded = artwork.frame.at(area.x + x, area.y + y).intensity(channel)
      input = preview.samples.at(x, y).input.intensity(channel)
      level = unpack(preview.samples.at(x, y).byte).level(channel)
      input == gammas.adjust(loaded, gamma)
        and is_right_level(level, input, channel, matrix, area.x + x, area.y + y)
    }
}

fn Session.preview(self, artwork: Artwork, choice: MatrixChoice) -> Preview {
  claim is_preview_of(result, artwork, @gamma, choice.matrix())

  Preview(gammas.apply(@gamma, artwork.frame), choice.matrix(), artwork.area)
}

// Prints the artwork under each matrix, side by side.
fn Session.show(self, artwork: Artwork, choices: [MatrixChoice], screen: Screen) {
  claim before view.print_pictures(drawn, _) {
    drawn.size == choices.size and every at, panel in drawn {
      is_preview_of(panel.preview, artwork, @gamma, choices[at].matrix())
    }
  }

  panels = choices.map(choice => Panel { title: choice.name(), preview: @preview(artwork, choice) })

  names = choices.map(choice => choice.name()).join(" vs ")
  Console.print("{artwork.describe()}, gamma {@gamma}, {names}")
  view.print_pictures(panels, screen)
  view.print_errors(panels, screen)
}

fn Session.show_error_maps(self, artwork: Artwork, channels: [Channel], screen: Screen) {
  claim before view.print_pictures(drawn, _) {
    drawn.size == channels.size and every at, panel in drawn {
      panel.layer == :error(channels[at])
        and is_preview_of(panel.preview, artwork, @gamma, @matrix.matrix())
    }
  }

  preview = @preview(artwork, @matrix)
  Console.print("{artwork.describe()}, gamma {@gamma}, {@matrix.name()}")
  Console.print(view.error_legend(screen))
  view.print_pictures(
    channels.map(channel => Panel { title: channel.name, preview, layer: :error(channel) }),
    screen,
  )
  view.print_errors([Panel { title: @matrix.name(), preview }], screen)
}

fn Session.save(self, artwork: Artwork, destination: Destination) {
  claim before Format.encode(used, preview) {
    used == destination.format and is_preview_of(preview, artwork, @gamma, @matrix.matrix())
  }

  claim before saving.save(used, bytes, source) {
    used == destination
      and last Format.encode(_, _) returned bytes
      and identical(source, artwork.source)
  }

  claim if succeeds { saving.save returned _ }
  claim never uses files except [files.read, saving.save]

  contents = destination.format.encode(@preview(artwork, @matrix)) catch e {
    fail SaveRefusal.cannot_encode(destination.name, e)
  }

  is_kept = saving.save(destination, contents, artwork.source)
  Console.print(describe_save(artwork.area, destination, is_kept))
}

fn describe_save(area: Area, destination: Destination, is_kept: Bool) -> Text {
  saved = "saved {area.width}×{area.height} to {destination.name.escaped()}"
  if is_kept {
    "{saved}, and kept the old one as {destination.copy_name.escaped()}"
  } else {
    saved
  }
}
