// Deals a step's fittings out among the boards and drawers that can take them.
import ../rules/parts { Place }
import ./doors { is_plinth }
import ./layout { face_spots }
import ./units { Arrival, Board, Trim, Unit, grips_among, most_alike }

// Its position among the unit's boards, or among its drawers.
type Host = board(Int) | drawer(Int)

pub fn attach(edit unit: Unit, trim: Trim) {
  match trim.fitting {
    :leg => attach_legs(edit unit, trim)
    :knob | :handle => attach_grips(edit unit, trim)
    :hinge => share_evenly(edit unit, trim, :front)
    :runner => share_evenly(edit unit, trim, :side)
    :cam | :bracket | :washer | :other => {}  // These aren't drawn.
  }
}

// Legs belong to the whole unit, and not to a board.
fn attach_legs(edit unit: Unit, trim: Trim) {
  unit.legs += List.filled(min(trim.count, most_alike - unit.legs.size), trim.added_as)
}

// Knobs and handles go on the doors and drawers that the step *fits*, or else on any, but only on
// those that are drawn. The ones that each has already are counted.
fn attach_grips(edit unit: Unit, trim: Trim) {
  able = takers(hosts_on_face(unit), unit, :front)
  hosts = rather(able, host => arrival_of(host, unit).is_fitted)
  hand_out(edit unit, trim, hosts, hosts.map(host => grips_on(host, unit)))
}

// Hinges and runners go on the boards that the step *adds*, or else on the earlier ones, or else on
// the drawers. It doesn't matter whether those are drawn, or what they have already.
fn share_evenly(edit unit: Unit, trim: Trim, place: Place) {
  all = boards_in(unit, place) + List.filled_by(unit.drawers.size, at => Host.drawer(at))
  boards = rather(takers(all, unit, place), host => host is :board(_))
  hosts =
    rather(boards, host => host is :board(at) and unit.boards[at].arrival.added_as is not none)
  hand_out(edit unit, trim, hosts, List.filled(hosts.size, 0))
}

// `had` is how many each host starts with. If there's no host, the fittings aren't drawn.
fn hand_out(edit unit: Unit, trim: Trim, hosts: [Host], had: [Int]) {
  (some(fewest), some(most)) = (had.min(), had.max()) else return

  // By this count each host has all that can be drawn, so there's no need to deal the rest.
  enough = hosts.size * (most - fewest + most_alike)
  for at, count in deal(min(trim.count, enough), had) {
    if count == 0 { continue }
    share = Trim { ..trim, count: min(count, most_alike) }
    match hosts[at] {
      :board(index) => unit.boards[index].trims.push(share)
      :drawer(index) => {
        var drawer = Unit { boards: unit.drawers[index].boards }
        attach(edit drawer, share)
        unit.drawers[index].boards = drawer.boards
      }
    }
  }
}

// Each thing in turn goes to whoever has the fewest so far, and to the first of those. The result
// is how many each one gets.
fn deal(count: Int, had: [Int]) -> List<Int> {
  require count >= 0, had.size > 0

  // None is dropped, however the count divides.
  claim result.size == had.size and result.sum() == count and result.all(share => share >= 0)

  // Nobody got their last one while another had fewer, or while an earlier one had as few.
  claim every at, share in result {
    every other, theirs in result {
      share == 0 or had[at] + share <= had[other] + theirs + Int(at <= other)
    }
  }

  var shares = List.filled(had.size, 0)
  for _ in 0..count {
    var next = 0
    for at in 0..had.size {
      if had[at] + shares[at] < had[next] + shares[next] { next = at }
    }

    shares[next] += 1
  }

  shares
}

// They're in the order in which they take their places.
fn hosts_on_face(unit: Unit) -> List<Host> {
  fronts = boards_in(unit, :front)
  face_spots(unit).map(spot => match spot.kind {
    :front => fronts[spot.index]
    :drawer => Host.drawer(spot.index)
  })
}

fn boards_in(unit: Unit, place: Place) -> List<Host> {
  List
    .filled_by(unit.boards.size, at => at)
    .filter(at => unit.boards[at].panel.place == place)
    .map(at => Host.board(at))
}

// A drawer needs a board for the fitting to go on, and a plinth is the last resort.
fn takers(hosts: [Host], unit: Unit, place: Place) -> List<Host> {
  able = hosts.filter(host => boards_of(host, unit).any(board => board.panel.place == place))
  rather(
    able,
    host => not (place == :front and host is :board(at) and is_plinth(unit.boards[at].panel.width)),
  )
}

// Just those that are preferred, unless none is.
fn rather(hosts: [Host], is_preferred: fn(Host) -> Bool) -> List<Host> {
  if hosts.any(is_preferred) { hosts.filter(is_preferred) } else { hosts.list() }
}

fn boards_of(host: Host, unit: Unit) -> [Board] {
  match host {
    :board(at) => unit.boards[at..at + 1]
    :drawer(at) => unit.drawers[at].boards
  }
}

fn arrival_of(host: Host, unit: Unit) -> Arrival {
  match host {
    :board(at) => unit.boards[at].arrival
    :drawer(at) => unit.drawers[at].arrival
  }
}

fn grips_on(host: Host, unit: Unit) -> Int {
  boards_of(host, unit).sum(board => grips_among(board.trims))
}
