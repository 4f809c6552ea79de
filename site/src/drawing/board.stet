// What's at each point of the grid, and what it costs a wire to go there.
import ./grid { Area, Extent, Point }

pub const step_cost = 4
const shared_step_cost = 2
const bend_cost = 14
const cramped_bend_cost = 22
const beside_box_cost = 3
const beside_wire_cost = 3
const border_cost = 16
const crossing_cost = 30

// Where two wires for different states run together, nobody can tell which goes where.
const overlap_cost = 200

pub table Heading | dx: Int | dy: Int {
  east            | 1       | 0
  south           | 0       | 1
  west            | -1      | 0
  north           | 0       | -1
}

type Ground = open | beside_box | border | card

// `across` and `down` are the targets of the wires that already run through here, each way.
data Spot { ground: Ground = :open, across: Size? = none, down: Size? = none }

pub type Board { extent: Extent, spots: List<Spot> }

pub fn Heading.from(self, point: Point) -> Point { Point { x: point.x + @dx, y: point.y + @dy } }

pub fn Board.new(extent: Extent, boxes: [Area], cards: [Area]) -> Board {
  var board = Board {
    extent,
    spots: List.filled((extent.width + 1) * (extent.height + 1), Spot {}),
  }

  for area in boxes { board.outline(area, -1, :beside_box) }
  for area in boxes + cards { board.outline(area, 1, :beside_box) }
  for area in boxes { board.outline(area, 0, :border) }

  // No wire can cross these, so the insides of the cards need no marking.
  for area in cards { board.outline(area, 0, :card) }
  board.outline(extent.at(Point { x: 0, y: 0 }), 0, :card)
  board
}

fn Board.outline(edit self, area: Area, outset: Int, ground: Ground) {
  (left, right) = (area.left - outset, area.right + outset)
  (top, bottom) = (area.top - outset, area.bottom + outset)
  for x in left..=right {
    for y in [top, bottom] { @spots[@index(Point { x, y })].ground = ground }
  }

  for y in top..=bottom {
    for x in [left, right] { @spots[@index(Point { x, y })].ground = ground }
  }
}

pub fn Board.index(self, point: Point) -> Int { point.y * (@extent.width + 1) + point.x }

// The cost of one step, or none if a wire can't take it. Only a wire's last step may touch a card.
pub fn Board.cost(self, from: Point, heading: Heading, target: Size, is_last: Bool) -> Int? {
  (here, there) = (@spots[@index(from)], @spots[@index(heading.from(from))])
  if there.ground == :card and not is_last { return none }
  if here.ground == :border and there.ground is :border | :card { return none }
  (along, athwart) = if heading.dy == 0 {
    (there.across, there.down)
  } else {
    (there.down, there.across)
  }

  if along == target { return shared_step_cost }

  var cost = if along is none { step_cost } else { overlap_cost }
  if athwart is not none { cost += crossing_cost }
  if there.ground == :beside_box { cost += beside_box_cost }
  if not is_last {
    cost += beside_wire_cost * @wires_beside(heading.from(from), heading)
  }

  if there.ground == :border { cost += border_cost }
  cost
}

fn Board.wires_beside(self, point: Point, heading: Heading) -> Int {
  (at, row) = (@index(point), @extent.width + 1)
  if heading.dy == 0 {
    [at - row, at + row].count(beside => @spots[beside].across is not none)
  } else {
    [at - 1, at + 1].count(beside => @spots[beside].down is not none)
  }
}

// A bend right beside a box would leave no room for an arrowhead.
pub fn Board.cost_to_bend(self, point: Point) -> Int {
  if @spots[@index(point)].ground == :open { bend_cost } else { cramped_bend_cost }
}

// Notes that a wire for `target` runs between two neighboring points.
pub fn Board.occupy(edit self, from: Point, to: Point, target: Size) {
  for point in [from, to] {
    edit spot = @spots[@index(point)]
    if from.y == to.y { spot.across = target } else { spot.down = target }
  }
}
