import ./grid { Grid }

pub fn rows_of<T: Copy + Owned>(grid: Grid<T>) -> List<List<T>> {
  grid.cells.chunks(grid.width).map(row => copy row)
}
