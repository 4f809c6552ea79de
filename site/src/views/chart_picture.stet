// The chart as nested boxes and wires, lit up where the call is.
//
// Its clicks are shortcuts for a pointer. The call panel and the table have buttons for the same.
import ../drawing/cards { Row, row_height, row_middle, title_height }
import ../drawing/diagram { Diagram, StateBox, Wire }
import ../drawing/grid { pixels }
import ../drawing/strokes
import ../state/document
import ../state/walk

// The picture is scaled to fill its frame, which would make a chart of one or two states huge.
const least_width = 600
const least_height = 340

// The owner and the number of the row that the pointer is on.
var pointed: (Size, Size)? = none

pub view ChartPicture(diagram: Diagram) {
  (drawn_width, drawn_height) = (pixels(diagram.extent.width), pixels(diagram.extent.height))
  (width, height) = (max(drawn_width, least_width), max(drawn_height, least_height))

  <svg
    id="chart"
    class="chart"
    viewBox="{(drawn_width - width) / 2} {(drawn_height - height) / 2} {width} {height}"
    width={width}
    height={height}
    role="img"
    aria-label="The states as nested boxes, with an arrow for each transition. The table says the same in words."
  >
    for state, box in diagram.boxes key state { <BoxPicture state={state} box={box}/> }
    for index, wire in diagram.wires key index { <WirePicture wire={wire}/> }

    // Wires share their tracks, so one that stands out is drawn again, over the rest.
    for index, wire in diagram.wires key index {
      if was_just_taken(diagram, wire) {
        <g class="taken" key={walk.step_count}><WirePicture wire={wire}/></g>
      }
      if @pointed == (wire.owner, wire.row) { <g class="pointed"><WirePicture wire={wire}/></g> }
    }
  </svg>
}

fn was_just_taken(diagram: Diagram, wire: Wire) -> Bool {
  walk.call?.steps.last()?.step.reaction is some(:handled(owner, transition))
    and owner == wire.owner
    and diagram.boxes[owner].card.rows[wire.row].transition == transition
}

view BoxPicture(state: Size, box: StateBox) {
  card_width = pixels(box.card_area.width())

  <g
    class="state"
    class.leaf={box.is_leaf}
    class.active={walk.path.has(state)}
    transform="translate({pixels(box.area.left)} {pixels(box.area.top)})"
  >
    <rect class="box" width={pixels(box.area.width())} height={pixels(box.area.height())} rx="8"/>
    if not box.is_leaf {
      <path class="card-edge" d={strokes.card_edge(box.card_area)}/>
    }
    <g
      class="heading"
      role="presentation"
      on.click={walk.go_to(state)}
      on.dblclick={event.stop_propagation()}
    >
      <rect
        class="strip"
        x="3"
        y="3"
        width={card_width - 6}
        height={pixels(title_height) - 3}
        rx="5"
      />
      <text x="8" y="19">{box.card.title}</text>
      if box.is_first {
        <circle class="start" cx={card_width - 12} cy="14" r="3.5"/>
      }
    </g>
    for index, row in box.card.rows key index {
      <RowPicture state={state} index={index} row={row} width={card_width}/>
    }
  </g>
}

view RowPicture(state: Size, index: Size, row: Row, width: Int) {
  live decides = row.transition is some(transition) and walk.decider(transition.event) == state

  // An inner "on" line takes a timer's event, and the timer's own row can still be waited for.
  live is_ready = row.transition is some(transition)
    and if @decides {
      walk.can_send(transition.event)
    } else {
      walk.running(transition.event)?.timer.state == state
    }

  <g
    class="line"
    role="presentation"
    class.transition={row.transition is not none}
    class.ready={@is_ready}
    class.overridden={row.transition is not none and walk.path.has(state) and not @decides}
    class.faulty={row.is_faulty}
    transform="translate(0 {pixels(row_middle(index))})"
    on.click={if @is_ready and row.transition is some(transition) { walk.send(transition.event) }}
    on.dblclick={event.stop_propagation()}
    on.pointerenter={@pointed = (state, index)}
    on.pointerleave={@pointed = none}
  >
    <rect class="strip" x="5" y="-7.5" width={width - 10} height={pixels(row_height) - 1} rx="4"/>
    <text x="8" y="4"><tspan class="label">{row.label}</tspan>{row.detail}</text>
  </g>
}

view WirePicture(wire: Wire) {
  <g class="wire" class.faulty={wire.is_faulty}>
    <path class="track" d={strokes.line(wire.points)}/>
    <path class="arrowhead" d={strokes.arrowhead(wire.points)}/>
    <circle cx={pixels(wire.points[0].x)} cy={pixels(wire.points[0].y)} r="2.75"/>
  </g>
}
