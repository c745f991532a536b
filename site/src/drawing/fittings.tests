import ../rules/draft { Draft }
import ../rules/example { cabinet }
import ../rules/helpers as rules_helpers {
  add_built, add_drawers, add_fitting, add_more, add_panel, add_step, one_step, open_carcass, panel,
  part, shelving, working,
}
import ../rules/manual { Manual }
import ../rules/parts { Fitting, Part }
import ../rules/report { report }
import ../rules/sheet { Sheet }
import ./assembly { units_of }
import ./face { Extent, arrange }
import ./helpers { drawn_fittings, drawn_fronts, gripping, hinging, unit_after }
import ./layout { lay_out }
import ./omissions { omissions_in, drawn_in }
import ./picture { exploded }

test "fittings go onto one thing, once for each time, and are still there when it's used" {
  var draft = shelving()
  draft.pages[0].steps[1].repeat = 2
  runners = [1, 2, 3, 4].map(
    id => unit_after(draft, id).boards.flat_map(it => it.trims).sum(it => it.count)
  )
  expect runners == [0, 6, 6, 12]
}

test "knobs that are fitted last are shared among the drawers" {
  manual = Manual.of(cabinet)
    .after(:in_step(5, :take_out(:part(17))))
    .after(:in_step(6, :add_one(:part(17))))
    .after(:in_step(6, :set_count(:part(17), 4)))
  expect unit_after(manual.draft, 6).drawers.map(drawer => drawer.boards[4].trims[0].count)
    == [1, 1, 1, 1]
}

test "a sideboard's door and its three drawers get a knob each" {
  has_one_already = each(false, true)
  var draft = open_carcass(800, 720)
  add_drawers(edit draft, 3, 397, 228)
  add_step(edit draft, makes: "Door")
  add_panel(edit draft, 1, :front, 397, 716)
  if has_one_already { add_fitting(edit draft, 1, :knob) }
  add_step(edit draft, works_on: 1)
  add_built(edit draft, 1, 3)
  add_built(edit draft, 3, 2)
  add_step(edit draft, works_on: 1)
  add_fitting(edit draft, if has_one_already { 3 } else { 4 }, :knob)
  expect gripping(draft) == [1, 1, 1, 1]
}

fn example_with_no_knobs() -> Draft {
  Manual.of(cabinet).after(:in_step(5, :take_out(:part(17)))).draft
}

test "knobs that don't divide evenly go to the top drawers, and have a balloon" {
  (count, dealt) = each((6, [2, 2, 1, 1]), (3, [1, 1, 1, 0]))
  var draft = example_with_no_knobs()
  draft.pages[2].steps[1].uses.push(part(17, count))
  expect gripping(draft) == dealt
  expect exploded(unit_after(draft, 6), [:part(17)]).balloons.size == 1
}

test "a plinth gets none of the drawers' knobs" {
  var draft = example_with_no_knobs()
  draft.parts.push(Part { id: 19, name: "Plinth", shape: panel(:front, 696, 20), packed: 1 })
  draft.pages[1].steps[0].uses.push(part(19, 1))
  draft.pages[2].steps.push(working(7, 6, [part(17, 8)]))
  expect gripping(draft) == [0, 2, 2, 2, 2]
}

test "a plinth gets none of the knobs or hinges of the doors that it's fitted with" {
  var draft = open_carcass(800, 720)
  add_step(edit draft, works_on: 1)
  add_panel(edit draft, 1, :front, 796, 70)
  add_panel(edit draft, 2, :front, 397, 640)
  add_fitting(edit draft, 4, :hinge)
  add_fitting(edit draft, 2, :knob)
  expect gripping(draft) == [0, 1, 1] and hinging(draft) == ["", "LL", "RR"]
}

// A flap is just too high to be a plinth, and a tray is a drawer that's as low as one.
table Piece | is_drawer: Bool | width: Size | height: Size {
  plinth    | false           | 796         | 100
  flap      | false           | 397         | 101
  door      | false           | 397         | 500
  drawer    | true            | 397         | 228
  tray      | true            | 796         | 100
}

type UpToThree = Int where 1 <= it <= 3
type UpToEight = Int where 0 <= it <= 8

data Work { fits: List<(Piece, UpToThree)>, knobs: UpToEight, handles: UpToEight }
  where fits.size <= 2

type Works = List<Work> where 1 <= it.size <= 3

fn carcass_after(works: [Work]) -> Draft {
  var draft = open_carcass(800, 720)
  for work in works {
    made = work.fits.map(((piece, count)) => if piece.is_drawer {
      some(add_drawers(edit draft, count, piece.width, piece.height))
    } else {
      none
    })

    add_step(edit draft, works_on: 1)
    for at, (piece, count) in work.fits {
      if made[at] is some(id) {
        add_built(edit draft, count, id)
      } else {
        add_panel(edit draft, count, :front, piece.width, piece.height)
      }
    }

    if work.knobs > 0 { add_fitting(edit draft, work.knobs, :knob) }
    if work.handles > 0 { add_fitting(edit draft, work.handles, :handle) }
  }

  draft
}

data Fitted { piece: Piece, step: Int, grips: Int = 0 }

// The positions of those that are drawn, in the order in which they take their places.
fn drawn_of(all: [Fitted]) -> List<Int> {
  positions = List.filled_by(all.size, at => at)
  fronts = positions.filter(at => not all[at].piece.is_drawer)
  drawers = positions.filter(at => all[at].piece.is_drawer)
  sizes = all.map(it => Extent { width: it.piece.width, height: it.piece.height })
  arrange(
    Extent { width: 800, height: 720 },
    fronts.map(at => sizes[at]),
    drawers.map(at => sizes[at]),
  ).map(spot => if spot.kind == :front { fronts[spot.index] } else { drawers[spot.index] })
}

// The rule in README.md, followed one knob or handle at a time.
fn dealt_by_hand(works: [Work]) -> List<Int> {
  var all = List<Fitted>()
  for step, work in works {
    for (piece, count) in work.fits { all += List.filled(count, Fitted { piece, step }) }
    var takers = drawn_of(all)
    if takers.any(at => all[at].piece != :plinth) { takers.retain(at => all[at].piece != :plinth) }
    if takers.any(at => all[at].step == step) { takers.retain(at => all[at].step == step) }
    for _ in 0..work.knobs + work.handles {
      fewest = takers.map(at => all[at].grips).min() else break
      first = takers.first_where(at => all[at].grips == fewest) else panic("one has the fewest")
      all[first].grips += 1
    }
  }

  drawn_of(all).map(at => all[at].grips)
}

test "whatever is fitted, each knob and handle is drawn where the rule deals it, and none on another" (
  works: Works,
) {
  draft = carcass_after(works)
  expect gripping(draft) == dealt_by_hand(works)
  middles = drawn_fittings(draft, [:knob, :handle])
  for at, middle in middles { expect not middles[..at].has(middle) }
}

type Pieces = List<Piece> where 1 <= it.size <= 4
type Hinges = Int where 1 <= it <= 8

test "no hinge is dropped, and a plinth only gets one if there's nothing else" (
  pieces: Pieces,
  hinges: Hinges,
) {
  var draft = carcass_after(pieces.map(piece => Work { fits: [(piece, 1)], knobs: 0, handles: 0 }))
  add_fitting(edit draft, hinges, :hinge)
  drawn = drawn_of(pieces.map(piece => Fitted { piece, step: 0 }))

  // One that's on a piece with no place isn't drawn either.
  if drawn.size == pieces.size { expect hinging(draft).join("").size == hinges }
  for at, position in drawn {
    if pieces[position] == :plinth and pieces.any(piece => piece != :plinth) {
      expect hinging(draft)[at] == ""
    }
  }
}

test "a step's knobs go on the pair of doors that it fits, and not on an earlier pair" {
  var draft = open_carcass(800, 720)
  add_step(edit draft, repeat: 2, makes: "Pair")
  add_panel(edit draft, 2, :front, 397, 356)
  for _ in 0..2 {
    add_step(edit draft, works_on: 1)
    add_built(edit draft, 1, 2)
  }

  add_fitting(edit draft, 2, :knob)
  expect gripping(draft) == [0, 0, 1, 1]
}

test "doors that were made ready together get their knobs when a carcass is built round them" {
  var draft = one_step()
  add_panel(edit draft, 2, :front, 397, 450)
  add_drawers(edit draft, 1, 796, 228)
  add_step(edit draft)
  add_built(edit draft, 1, 1)
  add_built(edit draft, 1, 2)
  add_panel(edit draft, 2, :side, 720, 400)
  add_panel(edit draft, 1, :bottom, 764, 400)
  add_fitting(edit draft, 3, :knob)
  expect gripping(draft) == [1, 1, 1]
}

test "a drawer that has no front leaves its knob to the others" {
  var draft = open_carcass(800, 720)
  add_drawers(edit draft, 1, 796, 228)
  _ = draft.pages[0].steps[1].uses.pop()
  add_drawers(edit draft, 1, 796, 228)
  add_step(edit draft, works_on: 1)
  add_built(edit draft, 1, 2)
  add_built(edit draft, 1, 3)
  add_fitting(edit draft, 2, :knob)
  expect gripping(draft) == [2]
}

test "a huge count of knobs is drawn as 8 more on each, whatever each had" {
  var draft = carcass_after([
    Work { fits: [(:door, 1)], knobs: 8, handles: 8 },
    Work { fits: [(:drawer, 2)], knobs: 0, handles: 0 },
  ])

  add_step(edit draft, works_on: 1, repeat: 99)
  add_fitting(edit draft, 999, :knob)
  expect gripping(draft) == [24, 8, 8]
}

test "a step's knobs and hinges go on the door that it fits, and not on an earlier one" {
  var draft = open_carcass(800, 720)
  for _ in 0..2 {
    add_step(edit draft, works_on: 1)
    add_panel(edit draft, 1, :front, 397, 716)
  }

  add_fitting(edit draft, 2, :hinge)
  add_fitting(edit draft, 2, :knob)
  expect gripping(draft) == [0, 2] and hinging(draft) == ["", "RR"]
}

test "a step that adds no door shares its hinges among the earlier ones, and the first gets more" {
  var draft = open_carcass(800, 720)
  add_step(edit draft, works_on: 1)
  add_panel(edit draft, 2, :front, 397, 716)
  add_step(edit draft, works_on: 1)
  add_fitting(edit draft, 5, :hinge)
  expect hinging(draft) == ["LLL", "RR"]
}

test "a pair that was given knobs gets the knobs and hinges of the step that hangs it too" {
  var draft = open_carcass(800, 720)
  add_step(edit draft, works_on: 1)
  add_panel(edit draft, 2, :front, 397, 356)
  add_step(edit draft, makes: "Pair")
  add_panel(edit draft, 2, :front, 397, 356)
  add_step(edit draft, works_on: 3)
  add_fitting(edit draft, 2, :knob)
  add_step(edit draft, works_on: 1)
  add_built(edit draft, 1, 3)
  add_fitting(edit draft, 4, :hinge)
  add_fitting(edit draft, 2, :knob)
  expect drawn_fronts(draft).map(it => it.at.y) == [0.0, 0.0, 356.0, 356.0]
  expect gripping(draft) == [0, 0, 2, 2] and hinging(draft) == ["", "", "LL", "RR"]
  units = units_of(draft)
  expect report(Manual.of(draft), omissions_in(draft, units, drawn_in(units))) == []
}

test "a knob, and a handle from a later step, share one row across the middle of their door" {
  var draft = open_carcass(800, 720)
  add_step(edit draft, works_on: 1)
  add_panel(edit draft, 1, :front, 796, 716)
  add_fitting(edit draft, 1, :knob)
  add_step(edit draft, works_on: 1)
  add_fitting(edit draft, 1, :handle)
  door = drawn_fronts(draft)[0]
  for (kind, share) in [(Fitting.knob, 0.25), (Fitting.handle, 0.75)] {
    wanted = door.point(share, 0.5, 1.0)
    expect drawn_fittings(draft, [kind]).map(it => (it.x, it.y)) == [(wanted.x, wanted.y)]
  }
}

test "legs stop at 8 in a picture, with the new pair on the right, and all are counted" {
  var draft = open_carcass(1200, 720)
  add_fitting(edit draft, 6, :leg)
  add_step(edit draft, works_on: 1)
  add_more(edit draft, 4, 4)
  legs = lay_out(unit_after(draft, 2)).filter(it => it.solid.at.y < 0.0)
  expect legs.size == 8
  expect legs.filter(it => it.is_new).map(it => it.solid.at.x) == [1136.0, 1136.0]
  expect legs.all(it => it.is_new or it.solid.at.x < 1136.0)
  expect Sheet.of(Manual.of(draft)).hardware_bag().map(entry => entry.count) == [10]
}
