type Cells = Int where 1 <= it <= 6

// The rule, tried at every cell of a face that's 6 by 6. It gives each piece's column and row.
fn by_trial(fronts: [(Cells, Cells)], drawers: [(Cells, Cells)]) -> List<(Kind, Int, Int, Int)> {
  var covered = Set<(Int, Int)>(), found = List<(Kind, Int, Int, Int)>()
  for (kind, sizes) in [(Kind.front, fronts), (Kind.drawer, drawers)] {
    for index, (width, height) in sizes {
      var free = List<(Int, Int)>()
      for (x, y) in cells(0, 0, 7 - width, 7 - height) {
        if not cells(x, y, width, height).any(cell => covered.has(cell)) { free.push((x, y)) }
      }

      (x, y) = free.min_by(at => (if kind == :front { at.1 } else { -at.1 }, at.0)) else continue
      if found.count(it => it.0 == :drawer) == 8 { break }
      for cell in cells(x, y, width, height) { covered.add(cell) }
      found.push((kind, index, x, y))
    }
  }

  found
}

fn cells(x: Int, y: Int, width: Int, height: Int) -> List<(Int, Int)> {
  List.filled_by(width * height, at => (x + at % width, y + at / width))
}

// A cell is larger than any overhang, gap or margin.
const cell_size = 200

fn in_millimeters(size: (Cells, Cells)) -> Extent {
  Extent { width: size.0 * cell_size, height: size.1 * cell_size }
}

test "each piece takes the place that trying them all would give it" (
  fronts: [(Cells, Cells)],
  drawers: [(Cells, Cells)],
) {
  spots = arrange(in_millimeters((6, 6)), fronts.map(in_millimeters), drawers.map(in_millimeters))
  expect spots.map(it => (it.kind, it.index, it.x / cell_size, it.y.ceil_div(cell_size)))
    == by_trial(fronts, drawers)
}

test "a place that's wholly on the face comes before a lower one that overhangs" {
  flap = Extent { width: 420, height: 300 }
  expect arrange(Extent { width: 800, height: 720 }, [flap, flap], []).map(it => (it.x, it.y))
    == [(0, 0), (0, 300)]
}
