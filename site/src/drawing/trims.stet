// Places the fittings that are drawn, each as a plain block of its usual size.
import ../rules/parts { Fitting }
import ../rules/steps { Item }
import ./placed { Placed, Seat, place_in }
import ./solids { Solid, Vector }
import ./units { Trim, grips_among }

const hinge_size = Vector(12.0, 60.0, 30.0)
const handle_size = Vector(130.0, 14.0, 24.0)
const knob_size = Vector(28.0, 28.0, 24.0)

const runner_width = 12.0
const runner_height = 32.0
const runner_reach = 0.86  // This is its share of the side's depth.

const leg_width = 44.0
const leg_height = 110.0
const leg_inset = 20.0  // This is how far it stands in from each edge.

pub fn place_runners(trims: [Trim], side: Placed, room: Vector) -> List<Placed> {
  place_along(trims, side, (_, share) => runner_seat(side.solid, share, room))
}

pub fn place_on_front(trims: [Trim], front: Placed, is_hinged_right: Bool) -> List<Placed> {
  place_along(trims, front, (fitting, share) => match fitting {
    :hinge => hinge_seat(front.solid, share, is_hinged_right)
    :handle => grip_seat(front.solid, share, handle_size)
    :knob => grip_seat(front.solid, share, knob_size)
    else => panic("nothing else is attached to a front")
  })
}

// `seat_for` is told how far along the board each fitting is, as a share from 0 to 1.
fn place_along(trims: [Trim], board: Placed, seat_for: fn(Fitting, F64) -> Seat) -> List<Placed> {
  var pieces = List<Placed>()
  for at, trim in trims {
    // All of a board's knobs and handles make one row, so that none hides another.
    (before, all) = if trim.is_grip() {
      (grips_among(trims[..at]), grips_among(trims))
    } else {
      (0, trim.count)
    }

    for number in before..before + trim.count {
      seat = seat_for(trim.fitting, (F64(number) + 0.5) / F64(all))
      pieces.push(Placed { ..place_in(seat, trim.added_as), is_metal: true, carried: board.away })
    }
  }

  pieces
}

// A runner is on the face that's toward the middle of the carcass.
fn runner_seat(side: Solid, share: F64, room: Vector) -> Seat {
  inward = if side.at.x > room.x / 2.0 { -1.0 } else { 1.0 }
  middle =
    side.point(0.5 + inward / 2.0, share, 0.5).plus(Vector { x: inward * runner_width / 2.0 })
  size = Vector(runner_width, runner_height, side.size.z * runner_reach)
  seat_around(middle, size, Vector { x: inward })
}

// One on the right stands forward, or the next door would be painted over it.
fn hinge_seat(door: Solid, share: F64, is_on_right: Bool) -> Seat {
  (edge, forward) = if is_on_right { (1.0, 1.0) } else { (-1.0, 0.5) }
  middle =
    door.point(0.5 + edge / 2.0, share, forward).plus(Vector { x: edge * hinge_size.x / 2.0 })
  seat_around(middle, hinge_size, Vector { x: edge * 0.8 })
}

fn grip_seat(front: Solid, share: F64, size: Vector) -> Seat {
  middle = front.point(share, 0.5, 1.0).plus(Vector { z: size.z / 2.0 })
  seat_around(middle, size, Vector { z: 0.8 })
}

fn seat_around(middle: Vector, size: Vector, away: Vector) -> Seat {
  Seat(middle.plus(size.times(-0.5)), size, away)
}

// Legs go in pairs, one behind the other. Under a lone board they're long, as a table's are.
pub fn place_legs(legs: [Item?], room: Vector) -> List<Placed> {
  size = Vector(leg_width, if room.y == 0.0 { room.z } else { leg_height }, leg_width)
  margins = 2.0 * leg_inset + leg_width
  gaps = max(1, legs.size.ceil_div(2) - 1)
  List.filled_by(legs.size, at => {
    x = leg_inset + (room.x - margins) * F64(at / 2) / F64(gaps)
    z = leg_inset + (room.z - margins) * F64((at + 1) % 2)
    place_in(Seat(Vector(x, -size.y, z), size, Vector { y: -0.8 }), legs[at])
  })
}
