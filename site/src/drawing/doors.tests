import ../rules/draft { Draft }
import ../rules/helpers as rules_helpers {
  add_built, add_fitting, add_panel, add_step, carcass_with, doors, drawers, open_carcass,
}
import ./helpers { hinging, last_solids, unit_after }
import ./layout { lay_out }

fn with_hinged_doors(count: Int) -> Draft {
  var draft = open_carcass(400 * count, 720)
  add_step(edit draft, works_on: 1)
  add_panel(edit draft, count, :front, 397, 716)
  add_fitting(edit draft, 2 * count, :hinge)
  draft
}

test "every second door of a row is hinged on the right, and so is the last" {
  expect hinging(with_hinged_doors(1)) == ["LL"]
  expect hinging(with_hinged_doors(2)) == ["LL", "RR"]
  expect hinging(with_hinged_doors(3)) == ["LL", "RR", "RR"]
  expect hinging(with_hinged_doors(4)) == ["LL", "RR", "LL", "RR"]
}

test "a pair of doors hangs the same if they got their hinges in an earlier step" {
  var draft = open_carcass(800, 720)
  add_step(edit draft, repeat: 2)
  add_panel(edit draft, 1, :front, 397, 716)
  add_fitting(edit draft, 2, :hinge)
  add_step(edit draft, works_on: 1)
  add_built(edit draft, 2, 2)
  expect hinging(draft) == ["LL", "RR"] and last_solids(draft) == last_solids(with_hinged_doors(2))
}

type Abreast = Int where 1 <= it <= 6
type DoorRows = List<Abreast> where 1 <= it.size <= 3
type Hinged = beforehand | as_fitted | afterward

const hinged_rows: List<Text> = ["", "L", "LR", "LRR", "LRLR", "LRLRR", "LRLRLR"]

test "each row of doors is hinged by itself, whenever they get their hinges" (
  rows: DoorRows,
  hinged: Hinged,
) {
  var draft = open_carcass(1200, 720)
  for count in rows {
    if hinged == :beforehand {
      add_step(edit draft, repeat: count)
      add_panel(edit draft, 1, :front, 1200 / count, 230)
      add_fitting(edit draft, 1, :hinge)
      add_step(edit draft, works_on: 1)
      add_built(edit draft, count, draft.steps().size - 1)
    } else {
      add_step(edit draft, works_on: 1)
      add_panel(edit draft, count, :front, 1200 / count, 230)
      if hinged == :as_fitted { add_fitting(edit draft, count, :hinge) }
    }
  }

  if hinged == :afterward {
    add_step(edit draft, works_on: 1)
    add_fitting(edit draft, rows.sum(count => Int(count)), :hinge)
  }

  expect hinging(draft).join("") == rows.map(count => hinged_rows[count]).join("")
}

type Few = Int where 1 <= it <= 4
type Columns = List<Few> where 2 <= it.size <= 4

test "doors that are one above another are hinged alike, however tall their neighbors are" (
  columns: Columns,
) {
  var draft = open_carcass(300 * columns.size, 720)
  add_step(edit draft, works_on: 1)

  // Each door goes into the lowest free place, so they're fitted from the bottom up.
  var stacked = List<(Int, Int)>()
  for column, count in columns {
    for at in 0..count { stacked.push((at * 720 / count, column)) }
  }

  stacked.sort()
  for (_, column) in stacked { add_panel(edit draft, 1, :front, 300, 720 / columns[column]) }
  add_fitting(edit draft, stacked.size, :hinge)
  expect hinging(draft) == stacked.map(((_, column)) => "{Char(hinged_rows[columns.size][column])}")
}

test "a plinth or a drawer beside a lone door doesn't make it one of a pair" {
  var draft = carcass_with([each(doors(1, 397, 100), drawers(3, 397, 228)), doors(1, 397, 716)])
  add_fitting(edit draft, 2, :hinge)
  expect hinging(draft).join("") == "LL"
}

test "a new hinge comes in from the side of the door that it's on" {
  pieces = lay_out(unit_after(with_hinged_doors(2), 2))
  expect pieces.filter(it => it.is_metal).map(it => it.away.x) == [-0.8, -0.8, 0.8, 0.8]
}
