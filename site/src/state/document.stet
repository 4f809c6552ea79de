// The chart's text, which everything else on the page is worked out from, and its history.
import storage
import extra/code_view { CodeField, Mark }
import extra/undo
import ../examples/examples
import ../rules/edits
import ../rules/problems
import ../rules/reader
import ../rules/text_changes

// Keys that come quicker than this are undone together.
const typing_pause = 1s

live saved = storage.slot(
  "chart",
  Text(examples.subscriber_line),
  area: :unsent,
  on.outside_change: follow_other_tab(),
)

pub var text = @saved.value

// The field changes `text` before its handler runs, and Undo needs what was there before.
var previous_text = @saved.value

// No step is forgotten, since one may be the only copy of a chart that was replaced.
var history = undo.History<Text>.new(i32.max_value())

pub live can_undo = @history.can_undo()
pub live can_redo = @history.can_redo()

live reading = reader.read(@text)
pub live chart = @reading.chart
pub live found_problems = problems.find(@reading)

// An Undo here would now erase the other tab's work.
fn follow_other_tab() {
  @text = @saved.value
  @previous_text = @text
  @history.clear()
  wait_for_pause.stop()
}

pub fn replace(changed: Str) {
  @history.change(edit @text, (edit it) => it = changed)
  save()
}

pub fn undo_change() {
  if @history.undo(edit @text) { save() }
}

pub fn redo_change() {
  if @history.redo(edit @text) { save() }
}

// Takes back what the field has just done to the text.
pub fn reject_input() { @text = @previous_text }

// Saves what the field has just done to the text, as a part of a step of Undo.
pub fn accept_input() {
  // A key that overwrites some text begins a new step, or Undo would skip what had just been typed.
  if not wait_for_pause.running or text_changes.overwrites(@previous_text, @text) {
    @history.record(@previous_text)
  }

  save()
  wait_for_pause()
}

action wait_for_pause() {
  restart if running

  await sleep(typing_pause)
}

fn save() {
  wait_for_pause.stop()
  @previous_text = @text
  @saved.set(@text)
}

// The field is declared here because only this file may change the text. Its `on.input` has to
// accept or reject each change.
pub view Field(marks: [Mark], ...textarea) {
  // No highlighter knows our notation, but JSON's picks out its comments, capitalized names and
  // lengths of time.
  <CodeField language="json" marks={marks} value={edit @text} .../>
}
