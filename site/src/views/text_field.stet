// How the rest of the page finds the field that the chart is typed in, and moves its caret.
import browser
import ../rules/text_changes
import ../state/document

pub const id = "source"

pub fn has_focus() -> Bool { browser.document.active_element?.id == id }

pub fn is_target_of(input: TextEvent) -> Bool {
  browser.event_of(input.handle)?.target?.as<Element>()?.id == id
}

// Puts the caret at the end of a line.
pub fn show_line(line: Size) {
  var before = document.text.lines()
  before.truncate(line)
  Window.focus(id)
  Window.place_caret(id, before.join("\n"))
}

// Puts the caret at the end of what has changed since the text was `before`, if anything has.
pub fn show_change(before: Str) {
  if document.text != before {
    Window.place_caret(id, text_changes.through_change(before, document.text))
  }
}
