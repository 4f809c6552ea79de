// The SVG paths that the page and the downloaded file share.
import ./grid { Area, Point, pixels }

const corner_radius = 4
const arrow_length = 7
const arrow_half_width = 4

// The line that sets a parent's card off from the states inside it, from the box's corner.
pub fn card_edge(card: Area) -> Text {
  "M{pixels(card.width())} 0 V{pixels(card.height()) - 8} q0 8 -8 8 H0"
}

// A wire has rounded corners, and stops where the arrowhead begins.
pub fn line(points: [Point]) -> Text {
  var path = "M{pixels(points[0].x)} {pixels(points[0].y)}"
  for at in 1..points.size - 1 {
    corner = points[at]
    (before, after) =
      (toward(corner, points[at - 1], corner_radius), toward(corner, points[at + 1], corner_radius))
    path += " L{before.x} {before.y} Q{pixels(corner.x)} {pixels(corner.y)} {after.x} {after.y}"
  }

  end = arrow_base(points)
  path + " L{end.x} {end.y}"
}

pub fn arrowhead(points: [Point]) -> Text {
  (tip, base) = (points[points.size - 1], arrow_base(points))
  (dx, dy) = if base.x == pixels(tip.x) { (arrow_half_width, 0) } else { (0, arrow_half_width) }
  "M{pixels(tip.x)} {pixels(tip.y)} L{base.x + dx} {base.y + dy} L{base.x - dx} {base.y - dy} Z"
}

fn arrow_base(points: [Point]) -> Point {
  toward(points[points.size - 1], points[points.size - 2], arrow_length)
}

// The pixel that's `distance` from one point of the grid, on the way to another.
fn toward(from: Point, to: Point, distance: Int) -> Point {
  Point {
    x: pixels(from.x) + (to.x - from.x).clamp(-1, 1) * distance,
    y: pixels(from.y) + (to.y - from.y).clamp(-1, 1) * distance,
  }
}

test "a wire that goes right and then down ends in an arrow that points down" {
  points = [Point { x: 0, y: 1 }, Point { x: 5, y: 1 }, Point { x: 5, y: 10 }]
  expect line(points) == "M0 8 L36 8 Q40 8 40 12 L40 73"
  expect arrowhead(points) == "M40 80 L44 73 L36 73 Z"
}
