// Lays tops or bottoms flat: side by side, then one row in front of another, and then in levels.
import ./solids { Vector }

// A board's position among those that are laid, and its size.
data Flat { index: Int, size: Vector }

data Row { boards: List<Flat> }

fn Row.widths(self) -> List<F64> { @boards.map(board => board.size.x) }
fn Row.depth(self) -> F64 { @boards.map(board => board.size.z).max() else 0.0 }
fn Row.thickness(self) -> F64 { @boards.map(board => board.size.y).max() else 0.0 }

// Its rows go from the back to the front.
data Level { rows: List<Row> }

fn Level.depth(self) -> F64 { @rows.sum(row => row.depth()) }

// A board that's alone in its row may be of any width, and a row that's alone of any depth.
fn Level.fits(self, room: Vector) -> Bool {
  @rows.all(row => row.boards.size == 1 or row.widths().sum() <= room.x)
    and (@rows.size == 1 or @depth() <= room.z)
}

// The level with one more board, in the first row that has room, or else in a new one.
fn Level.joined_by(self, board: Flat, room: Vector) -> Level? {
  for at in 0..=@rows.size {
    var level = self
    if at == @rows.size { level.rows.push(Row { boards: [] }) }
    level.rows[at].boards.push(board)
    if level.fits(room) { return level }
  }

  none
}

// Each board's corner, with the lowest at `base`. They're given in the order of fitting, and none
// slips in under one that was stacked before it.
pub fn stacked(sizes: [Vector], base: F64, room: Vector) -> List<Vector> {
  var levels = List<Level>()
  for index, size in sizes {
    board = Flat { index, size }
    if levels.last()?.joined_by(board, room) is some(level) {
      levels[levels.size - 1] = level
    } else {
      levels.push(Level { rows: [Row { boards: [board] }] })
    }
  }

  patterns = levels.flat_map(level => level.rows).map(row => row.widths())
  var corners = List.filled(sizes.size, Vector {}), y = base
  for level in levels {
    var z = 0.0
    for row in level.rows {
      // A row that's the start of an earlier one lines up with that.
      widths =
        patterns.first_where(it => it.starts_with(row.widths())) else panic("it's one of them")
      for at, board in row.boards {
        corners[board.index] = Vector(left_edge(at, widths, room), y, z)
      }

      z += row.depth() + (room.z - level.depth()) / F64(max(1, level.rows.size - 1))
    }

    y += level.rows.map(row => row.thickness()).max() else 0.0
  }

  corners
}

// The boards in a row share its spare width, and each has half of its share on either side.
fn left_edge(at: Int, widths: [F64], room: Vector) -> F64 {
  widths[..at].sum() + (room.x - widths.sum()) * (F64(at) + 0.5) / F64(widths.size)
}
