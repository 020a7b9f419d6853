// A rectangle of values. They're all in one list, so that memory goes by their count and not by the
// shape: with a list for each row, a PNG of 32 KB that's one pixel wide would take gigabytes.

pub type Length = Int where it >= 1
pub type Offset = Int where it >= 0

// `cells` is the rows one after another, from the top left.
pub type Grid<T> {
  pub readonly width: Size,
  pub readonly height: Size,
  pub readonly cells: List<T>,
}
  claim @width >= 1 and @height >= 1 and @cells.size == @width * @height

pub fn Grid.new<T>(width: Length, height: Length, take cells: List<T>) -> Grid<T> {
  require cells.size == width * height

  Grid { width, height, cells }
}

pub inline fn Grid.filled_by<T, E>(
  width: Length,
  height: Length,
  cell: fn(Int, Int) -> T fails E,
) -> Grid<T> fails E {
  var cells = List<T>()
  cells.reserve(width * height)
  for y in 0..height {
    invariant cells.size == y * width
    invariant if E is nothing {
      every at in 0..cells.size { identical(cells[at], cell(at % width, at / width)) }
    }

    for x in 0..width {
      invariant cells.size == y * width + x
      invariant if E is nothing {
        every at in 0..cells.size { identical(cells[at], cell(at % width, at / width)) }
      }

      prove cells.size % width == x and cells.size / width == y
      cells.push(cell(x, y))
    }
  }

  Grid(width, height, cells)
}

pub fn Grid.at(self, x: Size, y: Size) -> read T {
  require x < @width, y < @height

  @cells[y * @width + x]
}

pub fn Grid.row(self, y: Size) -> [T] {
  require y < @height

  @cells[y * @width..(y + 1) * @width]
}

pub fn Grid.map<T, U>(self, change: fn(T) -> U) -> Grid<U> {
  Grid { width: @width, height: @height, cells: @cells.map(change) }
}

// A part of a grid. `x` and `y` are its top left cell, counted from 0.
pub data Area { x: Offset, y: Offset, width: Length, height: Length }

pub fn Grid.whole_area(self) -> Area {
  claim @contains(result)

  Area { x: 0, y: 0, width: @width, height: @height }
}

pub fn Grid.contains(self, area: Area) -> Bool {
  claim result == (area.x + area.width <= @width and area.y + area.height <= @height)
  claim never panics

  area.x <= @width - area.width and area.y <= @height - area.height
}
