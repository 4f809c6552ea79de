// Explains one cell of the table, and offers to change it.
import widgets/dialog
import widgets/toasts
import ./text_field
import ../rules/chart { After, Reaction, Transition }
import ../rules/edits
import ../rules/syntax { Rule }
import ../rules/wording
import ../state/document

// A state's number only means something in the text that it came from. Another tab may change that
// while the dialog is open, and then the dialog closes.
data Opened { state: Size, name: Text, text: Text }

var opened: Opened? = none

task forget_when_text_changes {
  restart on document.text

  close()
}

pub fn open(state: Size, name: Str) { @opened = Opened { state, name, text: document.text } }

fn close() { @opened = none }

pub view CellDialog() {
  if @opened is some(opened) and opened.text == document.text {
    title = "“{opened.name}” in {document.chart.name(opened.state)}"
    <dialog.Dialog class="cell-dialog" aria-label={title} on.close={close()}>
      <h2>{title}</h2>
      <Explanation state={opened.state} name={opened.name}/>
    </dialog.Dialog>
  }
}

view Explanation(state: Size, name: Str) {
  live reaction = document.chart.reaction(state, name)

  // An “anything else” line fills other cells too, as a parent's line does.
  live is_own = @reaction.owner() == state and not @reaction.is_anything_else()

  <p class="muted explanation">{explain(@reaction, state, name)}</p>
  if @reaction is not :unhandled {
    <ul>
      for transition in @reaction.transitions() key transition.line {
        <SourceLine transition={transition} can_remove={@is_own or @reaction is :conflict(_, _)}/>
      }
    </ul>
  }
  if @is_own {
    <footer><button autofocus on.click={close()}>"Close"</button></footer>
  } else {
    <InsertForm state={state} name={name}/>
  }
}

fn explain(reaction: Reaction, state: Size, event: Str) -> Text {
  here = document.chart.name(state)
  match reaction {
    :unhandled if not document.chart.nesting.is_leaf(state) =>
      "A transition here covers every state inside {here} that has none of its own."
    :unhandled if document.chart.is_timer(event) =>
      "No “{event}” timer runs in {here}. An “after” line would start one."
    :unhandled => "Nothing handles this event in {here}. Say what it should do, or ignore it."
    :conflict(owner, rivals) if reaction.is_anything_else() => "{document.chart.name(owner)} has {rivals.size} transitions for anything else. None runs until just one is left."
    :handled(owner, _) if reaction.is_anything_else() => {
      fault = if reaction.is_faulty() { " That line has a mistake, so nothing runs." } else { "" }
      "{document.chart.name(owner)} takes this event as anything else.{fault} A transition in {here} would be for this event alone."
    }
    :conflict(owner, rivals) => "{document.chart.name(owner)} has {rivals.size} transitions for this event. None runs until just one is left."
    :handled(owner, _) if owner != state => "This is inherited from {document.chart.name(owner)}. A transition in {here} would override it."
    :handled(_, transition) if transition.target == :broken =>
      "This line has a mistake, so nothing runs."
    :handled(_, _) => "{here} handles this event itself."
  }
}

view SourceLine(transition: Transition, can_remove: Bool) {
  fn remove() {
    document.replace(edits.remove(document.text, transition))
    toasts.show("Removed “{transition.event}” from line {transition.line}.")
  }

  <li>
    <button
      class="link"
      aria-label="Go to line {transition.line}"
      on.click={
        close()
        text_field.show_line(transition.line)
      }
    >
      "Line {transition.line}"
    </button>
    <code>{document.text.lines()[transition.line - 1].trim()}</code>
    if can_remove {
      <button class="small" aria-label="Remove from line {transition.line}" on.click={remove()}>
        "Remove"
      </button>
    }
  </li>
}

view InsertForm(state: Size, name: Str) {
  var target = ""
  var actions = ""
  var length = "30s"
  live rule = make_rule(name, @target, @actions, @length)

  fn insert() {
    insertion = edits.insert(document.text, document.chart.states[state].line, @rule)
    document.replace(insertion.text)
    toasts.show("Inserted line {insertion.line}.")
  }

  <form on.submit={insert()}>
    <label>
      "Go to"
      <select autofocus value={edit @target}>
        <option value="">"Nowhere: stay in this state"</option>
        for index, other in document.chart.states key index {
          <option value={other.name}>{wording.full_name(document.chart, index)}</option>
        }
      </select>
    </label>
    if document.chart.is_timer(name) {
      <label>"After" <input autocomplete="off" value={edit @length}/></label>
    }
    <label>
      "Actions"
      <input autocomplete="off" placeholder="Optional, with ; between them" value={edit @actions}/>
    </label>
    <output aria-label="Line to insert"><code>{@rule.text()}</code></output>
    if @rule.objection() is some(objection) { <p class="danger" role="alert">{objection}</p> }
    <footer>
      <button type="button" on.click={close()}>"Cancel"</button>
      <button class="primary" disabled={@rule.objection() is not none}>"Insert this line"</button>
    </footer>
  </form>
}

fn make_rule(event: Str, target: Str, typed_actions: Str, typed_length: Str) -> Rule {
  var rule = Rule { events: [event], actions: syntax.parse_actions(typed_actions) }
  rule.is_ignore = target.is_empty() and rule.actions.is_empty()
  if not target.is_empty() { rule.target = Text(target) }
  if document.chart.is_timer(event) and not rule.is_ignore {
    rule.after = After(syntax.tidy(typed_length))
  }

  rule
}
