// A diagram as a file for a document. It has no call in it, and uses only attributes that any
// viewer knows, where the page's picture is styled by CSS.
import markup
import ./cards { row_middle }
import ./diagram { Diagram, StateBox, Wire }
import ./grid { pixels }
import ./strokes

pub fn write(diagram: Diagram) -> Text {
  (width, height) = (pixels(diagram.extent.width), pixels(diagram.extent.height))
  file: Html = """
    <svg xmlns="http://www.w3.org/2000/svg" width="{width}" height="{height}" viewBox="0 0 {width} {height}"
      font-family="Arial, sans-serif" font-size="12">
    <rect width="{width}" height="{height}" fill="white"/>
    {diagram.boxes.map(draw_box)}
    {diagram.wires.map(draw_wire)}
    </svg>
    """
  file.xml()
}

fn draw_box(box: StateBox) -> Html {
  (left, top) = (pixels(box.area.left), pixels(box.area.top))
  var parts = List<Html>()
  for index, row in box.card.rows {
    y = top + pixels(row_middle(index)) + 4
    parts.push(
      "<text x='{left + 8}' y='{y}' fill='{ink(row.is_faulty)}'>{row.label}{row.detail}</text>"
    )
  }

  if box.is_first {
    parts.push("<circle cx='{pixels(box.card_area.right) - 12}' cy='{top + 14}' r='3.5'/>")
  }

  if not box.is_leaf {
    edge = strokes.card_edge(box.card_area)
    parts.push("<path transform='translate({left} {top})' d='{edge}' fill='none' stroke='#ccc'/>")
  }

  fill: Literal = if box.is_leaf { "white" } else { "#f4f3ef" }
  """
    <rect x="{left}" y="{top}" width="{pixels(box.area.width())}" height="{pixels(box.area.height())}"
      rx="8" fill="{fill}" stroke="#888"/>
    <text x="{left + 8}" y="{top + 19}" font-size="13.5" font-weight="bold">{box.card.title}</text>
    {parts}
    """
}

fn draw_wire(wire: Wire) -> Html {
  (color, start) = (ink(wire.is_faulty), wire.points[0])
  """
    <path d="{strokes.line(wire.points)}" fill="none" stroke="{color}" stroke-width="1.25"/>
    <path d="{strokes.arrowhead(wire.points)}" fill="{color}"/>
    <circle cx="{pixels(start.x)}" cy="{pixels(start.y)}" r="2.75" fill="{color}"/>
    """
}

fn ink(is_faulty: Bool) -> Literal {
  if is_faulty { "#b92626" } else { "#444" }
}
