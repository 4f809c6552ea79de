// What every event does in every state.
import fields
import icons { Icon }
import extra/data_table
import ./cell_dialog
import ../rules/chart { anything_else }
import ../rules/gaps
import ../rules/wording
import ../state/document
import ../state/walk

data StateRow { state: Size, name: Text }
StateRow is fields.Fields

// An event's column is named with this in front, so that an event can be called "name".
const event_prefix = "on "

pub view EventTable() {
  var shows_all = true
  live gap_count = gaps.count(document.chart)
  live conflict_count = document.chart.conflicts().size
  live has_anything_else =
    document.chart.states.any(state => state.transitions.any(it => it.event == anything_else))
  live table = data_table.table(rows(@shows_all), row => "{row.state}", columns(), is_paged: false)

  <section class="panel" aria-label="Table">
    <header>
      <h2>"States and events"</h2>
      <span class="badge tally" class.warning={@gap_count > 0}>"{@gap_count} unhandled"</span>
      <span class="badge tally" class.danger={@conflict_count > 0}>
        {@conflict_count.with_noun("conflict", "conflicts")}
      </span>
      <span class="legend end"><Icon name={icons.corner_left_up}/>"inherited from a parent"</span>
      if @has_anything_else { <span class="legend other">"as anything else"</span> }
      <label>
        <input
          type="checkbox"
          role="switch"
          checked={not @shows_all}
          on.change={@shows_all = not checked}
        />
        "Only rows to mend"
      </label>
    </header>
    <data_table.Table
      table={@table}
      label="What each event does in each state"
      empty={
        if @shows_all {
          "Each state gets a row here, and each event a column."
        } else {
          "No row has an unhandled event, a conflict or a mistake."
        }
      }
      cards={false}
      class="pin-first matrix"
    >
      view cell(row, field) {
        if field.strip_prefix(event_prefix) is some(name) {
          <Cell state={row.state} name={name}/>
        } else {
          <RowHeading row={row}/>
        }
      }
    </data_table.Table>
  </section>
}

fn rows(shows_all: Bool) -> List<StateRow> {
  var found = List<StateRow>()
  for state in 0..document.chart.states.size {
    if shows_all or gaps.needs_mending(document.chart, state) {
      found.push(StateRow { state, name: document.chart.name(state) })
    }
  }

  found
}

fn columns() -> List<data_table.Column> {
  chart = document.chart
  headings =
    List.filled_by(chart.states.size, state => "  ".repeat(depth(state)) + chart.name(state))
  var found: List<data_table.Column> = [column("name", "State", headings)]
  for event in chart.events {
    outcomes = List.filled_by(
      chart.states.size,
      state => wording.outcome(chart, chart.reaction(state, event), event),
    )
    found.push(column(event_prefix + event, event, outcomes))
  }

  found
}

// The table draws only the rows that are in view, so it can't measure a column for itself.
fn column(field: Str, label: Str, cells: [Text]) -> data_table.Column {
  letters = max(label.char_count(), cells.map(cell => cell.char_count()).max() else 0)
  data_table.column(
    field,
    label,
    sortable: false,
    width: (38 + letters * 7).clamp(96, 260),
    has_data: false,
  )
}

fn depth(state: Size) -> Int { document.chart.nesting.path(state).size - 1 }

view RowHeading(row: StateRow) {
  <button
    class="plain state-name"
    aria-label="Take the call to {row.name}"
    data-tip="Take the call to {row.name}"
    class.parent={not document.chart.nesting.is_leaf(row.state)}
    class.active={walk.path.has(row.state)}
    style.padding-inline-start="{14 + depth(row.state) * 12}px"
    on.click={walk.go_to(row.state)}
  >
    {row.name}
  </button>
}

view Cell(state: Size, name: Str) {
  live reaction = document.chart.reaction(state, name)
  live parent = @reaction.inherited_by(state)
  live description = "{name} in {document.chart.name(state)}: "
    + wording.full_outcome(document.chart, state, name)
    + if @reaction is :unhandled { ". Insert a transition" } else { "" }

  <button
    class="plain cell"
    class.inherited={@parent is not none}
    class.other={@reaction.is_anything_else()}
    class.ignored={@reaction is :handled(_, transition) and transition.is_ignore()}
    class.vacant={@reaction is :unhandled}
    class.gap={gaps.is_gap(document.chart, state, name)}
    class.faulty={@reaction.is_faulty()}
    aria-label={@description}
    data-tip={@description}
    on.click={cell_dialog.open(state, name)}
  >
    if @parent is not none { <Icon name={icons.corner_left_up}/> }
    if @reaction is :conflict(_, _) { <Icon name={icons.split}/> }
    if @reaction is :unhandled {
      <Icon name={icons.plus}/>
    } else {
      <span>{wording.outcome(document.chart, @reaction, name)}</span>
    }
  </button>
}
