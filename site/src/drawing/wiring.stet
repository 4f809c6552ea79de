// Finds a way for each transition's wire, as for the tracks on a circuit board. Wires for the same
// state join up, and the others keep apart.
import ./board { Board, Heading, step_cost }
import ./cards { title_height }
import ./grid { Area, Point }

const long_way = 24

// The wires share this many visits, which take a few seconds. A wire that can't be found within its
// share is looked for again with more haste, which is quicker but gets in the others' way.
const visits_for_all = 4_000_000
const hastes = [1, 3, 10]
const most_haste = 100

// A place on the side of a card that a wire may start from.
pub data Socket { point: Point, heading: Heading }
pub data Request { sockets: List<Socket>, target: Size, goal: Area, goal_card: Area }

// A way that the search has found to a point. `previous` is the visit that it came from.
data Visit {
  point: Point,
  heading: Heading,
  cost: Int,
  estimate: Int,
  previous: Size?,
  has_arrived: Bool,
}

// Returns the ends and the bends of each request's wire.
pub fn route_all(take board: Board, requests: [Request]) -> List<List<Point>> {
  var wired = board

  // An early wire mustn't shut in a socket that a later one needs.
  for request in requests {
    for socket in request.sockets {
      wired.occupy(socket.point, socket.heading.from(socket.point), request.target)
    }
  }

  // Short wires go first, since a long one loses less by a detour.
  order = List.filled_by(requests.size, index => index).sorted_by(index => requests[index].span())
  var wires = List.filled(requests.size, List<Point>())
  var visits_left = visits_for_all
  for done, index in order {
    request = requests[index]

    // Most wires need far less than an equal share, so any one of them may have two.
    share = visits_left / (order.size - done).ceil_div(2)
    points = route(wired, request, share, edit visits_left)
    for at in 1..points.size { wired.occupy(points[at - 1], points[at], request.target) }
    wires[index] = corners(points)
  }

  wires
}

fn Request.span(self) -> Int {
  @sockets.map(socket => @goal.distance(socket.point)).min() else 0
}

fn route(board: Board, request: Request, share: Int, edit visits_left: Int) -> List<Point> {
  for haste in hastes {
    if search(board, request, haste, share, edit visits_left) is some(points) { return points }
  }

  search(board, request, most_haste, Int.max_value(), edit visits_left)
    else panic("there's always a gap between boxes")
}

// This is A*, over each point and the heading in which it's reached. The way that's still to go
// counts for `haste` times its likely cost.
fn search(
  board: Board,
  request: Request,
  haste: Int,
  most_visits: Int,
  edit visits_left: Int,
) -> List<Point>? {
  var frontier = Heap<Visit>(), visits = List<Visit>(), seen = Set<Int>()
  for socket in request.sockets {
    (point, heading) = (socket.point, socket.heading)
    frontier.push(
      Visit { point, heading, cost: 0, estimate: 0, previous: none, has_arrived: false },
      is_likelier,
    )
  }

  while visits.size < most_visits and frontier.pop(is_likelier) is some(visit) {
    if visit.has_arrived { return trail(visits, visit) }
    if not seen.add(board.index(visit.point) * 4 + Int(visit.heading)) { continue }
    for heading in Heading.all {
      if advance(board, request, visit, visits.size, heading, haste) is some(next) {
        frontier.push(next, is_likelier)
      }
    }

    visits.push(visit)
    visits_left -= 1
  }

  none
}

fn is_likelier(a: Visit, b: Visit) -> Bool { a.estimate < b.estimate }

fn advance(
  board: Board,
  request: Request,
  visit: Visit,
  number: Size,
  heading: Heading,
  haste: Int,
) -> Visit? {
  is_bend = heading != visit.heading
  is_reversal = heading.dx == -visit.heading.dx and heading.dy == -visit.heading.dy
  if is_reversal or (is_bend and visit.previous is none) { return none }

  // A target is always entered afresh, so even a wire from inside it arrives from the outside.
  point = heading.from(visit.point)
  has_arrived = request.goal.distance(point) == 0 and request.goal.distance(visit.point) > 0
  var cost = visit.cost + try board.cost(visit.point, heading, request.target, has_arrived)
  if is_bend { cost += board.cost_to_bend(visit.point) }
  if has_arrived and not can_land(request, point, heading) { return none }
  Visit {
    point,
    heading,
    cost,
    estimate: if has_arrived {
      cost
    } else {
      cost + haste * guess_cost(steps_left(request.goal, point))
    },
    previous: number,
    has_arrived,
  }
}

// From inside the goal, a wire has to reach the border, step out, and step back.
fn steps_left(goal: Area, point: Point) -> Int {
  depth = min(
    min(point.x - goal.left, goal.right - point.x),
    min(point.y - goal.top, goal.bottom - point.y),
  )
  if depth >= 0 { depth + 2 } else { goal.distance(point) }
}

// A long way is sure to have crossings. Allowing for them may miss the best route, but it stops the
// search from trying most of a large chart for each wire.
fn guess_cost(steps: Int) -> Int { (steps + max(0, steps - long_way)) * step_cost }

// An arrow beside a row would look as if it belonged to that row.
fn can_land(request: Request, point: Point, heading: Heading) -> Bool {
  card = request.goal_card
  is_beside_row =
    heading.dy == 0 and card.distance(point) == 0 and point.y >= card.top + title_height
  not is_beside_row and not is_near_corner(request.goal, point)
}

fn is_near_corner(area: Area, point: Point) -> Bool {
  min(point.x - area.left, area.right - point.x) < 2
    and min(point.y - area.top, area.bottom - point.y) < 2
}

fn trail(visits: [Visit], last: Visit) -> List<Point> {
  var points: List<Point> = [last.point], previous = last.previous
  while previous is some(number) {
    points.push(visits[number].point)
    previous = visits[number].previous
  }

  points.reversed()
}

fn corners(points: [Point]) -> List<Point> {
  var kept = List<Point>()
  for at, point in points {
    is_end = at == 0 or at == points.size - 1
    if is_end or (points[at - 1].x != points[at + 1].x and points[at - 1].y != points[at + 1].y) {
      kept.push(point)
    }
  }

  kept
}
