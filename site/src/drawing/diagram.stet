// Lays a whole chart out as boxes and wires.
import ./board { Board }
import ./cards { Card, Medium }
import ./grid { Area, Extent, Point }
import ./packing
import ./wiring { Request, Socket }
import ../rules/chart { Chart }

// `is_first` says that a call which is sent to the parent comes here.
pub data StateBox { area: Area, card: Card, card_area: Area, is_leaf: Bool, is_first: Bool }

// A wire starts from the given row of its owner's card.
pub data Wire { owner: Size, row: Size, target: Size, is_faulty: Bool, points: List<Point> = [] }

// The boxes are in the order of the states.
pub data Diagram { extent: Extent, boxes: List<StateBox>, wires: List<Wire> }

pub fn lay_out(chart: Chart, medium: Medium = :page) -> Diagram {
  all_cards = List.filled_by(chart.states.size, state => cards.card_for(chart, state, medium))
  packed = packing.pack(chart.nesting, all_cards.map(card => card.extent()), slack_for(chart))
  var boxes = List<StateBox>()
  for state, area in packed.boxes {
    card = all_cards[state]
    boxes.push(StateBox {
      area,
      card,
      card_area: card.extent().at(Point { x: area.left, y: area.top }),
      is_leaf: chart.nesting.is_leaf(state),
      is_first: state == 0 or chart.nesting.holds(state - 1, state),
    })
  }

  var wires = unrouted_wires(boxes)
  board = Board(packed.extent, packed.boxes, boxes.map(box => box.card_area))
  routes = wiring.route_all(board, wires.map(wire => request_for(chart, boxes, wire)))
  for index, points in routes { wires[index].points = points }
  Diagram { extent: packed.extent, boxes, wires }
}

// The more wires there are, the more room they need between the boxes.
fn slack_for(chart: Chart) -> Int {
  wires = chart.states.sum(state => state.transitions.count(it => it.target is :state(_)))
  min(wires / 18, 6)
}

fn unrouted_wires(boxes: [StateBox]) -> List<Wire> {
  var wires = List<Wire>()
  for owner, box in boxes {
    for row, content in box.card.rows {
      if content.transition?.target is some(:state(target)) {
        wires.push(Wire { owner, row, target, is_faulty: content.is_faulty })
      }
    }
  }

  wires
}

fn request_for(chart: Chart, boxes: [StateBox], wire: Wire) -> Request {
  card = boxes[wire.owner].card_area
  y = card.top + cards.row_middle(wire.row)
  var sockets: List<Socket> = [Socket { point: Point { x: card.right, y }, heading: :east }]

  // The left of a parent's card is its border, which a transition to an inner state doesn't cross.
  if not chart.nesting.surrounds(wire.owner, wire.target) {
    sockets.push(Socket { point: Point { x: card.left, y }, heading: :west })
  }

  goal = boxes[wire.target]
  Request { sockets, target: wire.target, goal: goal.area, goal_card: goal.card_area }
}
