// The chart's text, which everything else on the page is worked out from.
import browser
import storage
import extra/code_view { CodeField, Mark }
import extra/undo
import ../examples/examples
import ../rules/edits
import ../rules/problems
import ../rules/reader
import ../rules/text_changes

// Keys that come quicker than this are undone together.
const typing_pause = 1s

// Unicode's other alphabets begin after this.
const last_latin_letter = '\u{2af}'

live saved = storage.slot(
  "chart",
  Text(examples.subscriber_line),
  area: :unsent,
  on.outside_change: follow_other_tab(),
)

pub var text = @saved.value

// The field changes `text` before its handler runs, and Undo needs what was there before.
var previous_text = @saved.value

// No step is forgotten, since one may be the only copy of a chart that was replaced.
var history = undo.History<Text>.new(i32.max_value())

pub live can_undo = @history.can_undo()
pub live can_redo = @history.can_redo()

live reading = reader.read(@text)
pub live chart = @reading.chart
pub live found_problems = problems.find(@reading)

// An Undo here would now erase the other tab's work.
fn follow_other_tab() {
  @text = @saved.value
  @previous_text = @text
  @history.clear()
  wait_for_pause.stop()
}

pub fn replace(changed: Str) {
  @history.change(edit @text, (edit it) => it = changed)
  save()
}

pub fn undo_change() {
  if @history.undo(edit @text) { save() }
}

pub fn redo_change() {
  if @history.redo(edit @text) { save() }
}

fn note_typing(input: TextEvent) {
  // The browser doesn't always ask before its own Undo, so it may have to be taken back.
  if is_browser_undo(input) {
    @text = @previous_text
    return
  }

  // A key that overwrites some text begins a new step, or Undo would skip what had just been typed.
  if not wait_for_pause.running or text_changes.overwrites(@previous_text, @text) {
    @history.record(@previous_text)
  }

  save()
  wait_for_pause()
}

action wait_for_pause() {
  restart if running

  await sleep(typing_pause)
}

fn save() {
  wait_for_pause.stop()
  @previous_text = @text
  @saved.set(@text)
}

fn is_browser_undo(input: TextEvent) -> Bool { input.input_type is "historyUndo" | "historyRedo" }

// The browser's history knows nothing of the page's changes, so its steps would garble the text.
// It's one history for all fields, so an Undo in another can reach the text, and the reverse.
pub fn stop_browser_undo(input: TextEvent) {
  if not is_browser_undo(input) { return }
  target = browser.event_of(input.handle)?.target?.as<Element>()
  if target?.id == "source" or document.active_element?.id == "source" { input.prevent_default() }
}

// On a layout with no Latin letters, a shortcut goes by the key's place.
fn shortcut_letter(key: KeyEvent) -> Text {
  is_latin = key.key.chars.all(letter => letter <= last_latin_letter)
  (if is_latin { key.key } else { key.code.trim_prefix("Key") }).lower_ascii()
}

// For a key from anywhere on the page. A field's keys are its own, and the text's field takes them
// itself.
pub fn take_key_outside_fields(key: KeyEvent) {
  in_checkbox = document.active_element?.matches("[type=checkbox]") == true
  if not (key.in_text_field or in_checkbox) { take_undo_key(key) }
}

fn take_undo_key(key: KeyEvent) {
  if not (key.ctrl or key.meta) or key.alt { return }
  before = copy @text
  match (shortcut_letter(key), key.shift) {
    ("z", false) => undo_change()
    ("z", true) | ("y", false) => redo_change()
    else => return
  }

  key.prevent_default()
  if key.in_text_field and @text != before {
    Window.place_caret("source", text_changes.through_change(before, @text))
  }
}

// The field is declared here because only this file may change the text. No highlighter knows our
// notation, but JSON's picks out its comments, capitalized names and lengths of time.
pub view Field(marks: [Mark]) {
  <CodeField
    id="source"
    aria-label="Chart text"
    language="json"
    marks={marks}
    value={edit @text}
    on.keydown={take_undo_key(event)}
    on.input={note_typing(event)}
  />
}

// Puts the caret at the end of a line.
pub fn show_line(line: Size) {
  var before = @text.lines()
  before.truncate(line)
  Window.focus("source")
  Window.place_caret("source", before.join("\n"))
}
