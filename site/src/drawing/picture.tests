import ../rules/draft { Draft, Page }
import ../rules/helpers as rules_helpers {
  add_fitting, add_panel, add_part, add_step, carcass, carcass_with, doors, drawers, one_step,
  open_carcass, panel, screw,
}
import ../rules/parts { Fitting, Part, Place, Shape }
import ../rules/steps { Count, Step, Use }
import ./assembly { units_of }
import ./helpers { has_size_of }
import ./solids { standing }

test "any heap of parts can be drawn, with its balloons apart" (heap: [(Shape, Count)]) {
  parts = List.filled_by(heap.size, id => Part { id, name: "", shape: heap[id].0, packed: 0 })
  uses = List.filled_by(heap.size, id => Use { item: :part(id), count: heap[id].1 })
  draft = Draft { title: "", parts, pages: [Page { id: 1, steps: [Step { id: 1, uses }] }] }
  picture = exploded(units_of(draft).values()[0], uses.map(use => use.item))
  expect picture.marks.is_empty() == parts.all(part => part.is_hardware())
  expect picture.frame.span().is_finite()
  for at, balloon in picture.balloons {
    expect picture.balloons[..at].all(
      other => other.at.distance_to(balloon.at) > 2.0 * picture.balloon_radius
    )
  }
}

test "a front that isn't drawn gets no balloon" {
  var draft = carcass_with([doors(2, 397, 716), doors(1, 796, 70)])
  draft.pages[1].steps[0].uses.push(Use { item: :part(6) })
  picture = exploded(units_of(draft).values()[1], [:part(5), :part(6)])
  expect picture.balloons.map(balloon => balloon.item) == [:part(5)]
}

fn last_picture(draft: Draft) -> Picture {
  last = draft.steps().last() else panic("it has a step")
  exploded(units_of(draft).values()[last.id - 1], last.uses.map(use => use.item))
}

// The tests below read a picture as a reader would, from what's painted and nothing else.
fn is_inside(point: Point, polygon: [Point]) -> Bool {
  turns = List.filled_by(4, at => {
    (a, b) = (polygon[at], polygon[(at + 1) % 4])
    (b.x - a.x) * (point.y - a.y) - (b.y - a.y) * (point.x - a.x)
  })

  turns.all(turn => turn > -0.001) or turns.all(turn => turn < 0.001)
}

fn seen_at(point: Point, picture: Picture) -> Mark? {
  picture.marks.last_where(
    mark => mark is :cuboid(faces, _, _)
      and [faces.top, faces.front, faces.right].any(face => is_inside(point, face))
  )
}

// Whether it's colored as new, and has the shape of this item or of one of its panels.
fn looks_like(mark: Mark, item: Item, draft: Draft) -> Bool {
  :cuboid(faces, :wood | :metal, _) = mark else return false
  size = Vector(
    ((faces.front[1].x - faces.front[0].x) / 0.83).round(),
    ((faces.front[0].y - faces.front[3].y) / 0.92).round(),
    ((faces.top[0].x - faces.top[3].x) / 0.56).round(),
  )

  match item {
    :built(id) => draft.steps()[id - 1].uses.any(use => looks_like(mark, use.item, draft))
    :part(id) => match draft.parts[id - 1].shape {
      :panel(board) => size == standing(board)
      :fitting(fitting) => has_size_of(fitting, size)
      :fastener(_) => false
    }
  }
}

fn expect_true_balloons(draft: Draft) {
  picture = last_picture(draft)
  for balloon in picture.balloons {
    expect seen_at(balloon.target, picture) is some(mark) and looks_like(mark, balloon.item, draft)
  }

  in_sight = picture.marks.filter(
    mark => mark is :cuboid(faces, _, _)
      and [faces.top, faces.front, faces.right].any(
        face => seen_at(face[0].toward(face[2], 0.5), picture) == mark
      )
  )

  for use in draft.steps()[draft.steps().size - 1].uses {
    if in_sight.any(mark => looks_like(mark, use.item, draft)) {
      expect picture.balloons.any(balloon => balloon.item == use.item)
    }
  }
}

type Start = nothing | carcass | with_doors | with_drawers
type Few = Int where 1 <= it <= 4

fn started(start: Start) -> Draft {
  match start {
    :nothing => one_step()
    :carcass => carcass()
    :with_doors => carcass_with([doors(2, 397, 716)])
    :with_drawers => carcass_with([drawers(3, 796, 228)])
  }
}

test "each balloon points at what it names, and each new thing that's in sight has one" (
  start: Start,
  panels: Map<Place, Few>,
  fittings: Map<Fitting, Few>,
) {
  var draft = started(start)

  // Panels are known by their sizes, so no two have the same one.
  for place, count in panels {
    add_part(edit draft, count, "Panel", panel(place, 700 + Int(place), 350))
  }

  for fitting, count in fittings {
    add_part(edit draft, 2 * count, "Fitting", :fitting(fitting))
  }

  add_part(edit draft, 4, "Screw", :fastener(screw(4, 22, kind: :pan_head)))
  expect_true_balloons(draft)
}

test "a fitting that's drawn has a balloon of its own, on a drawer too" {
  var draft = started(each(Start.with_doors, Start.with_drawers))
  add_part(edit draft, 6, "Fitting", :fitting(each(Fitting.knob, Fitting.handle, Fitting.hinge)))
  expect last_picture(draft).balloons.any(balloon => balloon.item == :part(draft.parts.size))
  expect_true_balloons(draft)
}

test "a leg's balloon points at a leg of its own kind" {
  var draft = carcass()
  add_part(edit draft, 2, "Leg", :fitting(:leg))
  add_part(edit draft, 2, "Castor", :fitting(:leg))
  picture = last_picture(draft)
  (leg, castor) = (
    picture.balloons.first_where(it => it.item == :part(5)) else panic("the legs are drawn"),
    picture.balloons.first_where(it => it.item == :part(6)) else panic("the castors are drawn"),
  )

  expect lay_out(units_of(draft).values()[0]).filter(it => it.solid.is_slender()).map(it => it.item)
    == [5, 5, 6, 6].map(id => some(Item.part(id)))
  expect seen_at(leg.target, picture) != seen_at(castor.target, picture)
}

test "every hinge in a row of doors can be seen, in its step and on the cover" {
  count = each(1..=6)
  var draft = open_carcass(400 * count, 720)
  add_step(edit draft, works_on: 1)
  add_panel(edit draft, count, :front, 397, 716, thickness: each(12, 18, 40))
  add_fitting(edit draft, 2 * count, :hinge)
  for picture in [last_picture(draft), assembled(units_of(draft).values()[1])] {
    // Where two doors are hinged back to back, one hinge covers some of the other.
    in_sight = picture.marks.count(
      mark => mark is :cuboid(faces, :metal, _)
        and [0.1, 0.5].any(
          share => seen_at(faces.front[3].toward(faces.front[1], share), picture) == mark
        )
    )

    expect in_sight == 2 * count
  }
}
