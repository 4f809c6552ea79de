// The ways to ask for Undo and Redo, other than their buttons, and the handler that catches each:
//
// - A key in the text goes to `on_key_in_text`, and does as the buttons do.
// - A key outside any field goes to `on_key_in_page`, and does the same.
// - A key in another field is left to that field.
// - The browser's own Undo, as in its menus, is stopped by `before_input_in_page`.
// - If that comes with no notice, as from an extension, `on_input_in_text` takes it back.
import browser
import ./text_field
import ../state/document

// Unicode's other alphabets begin after this.
const last_latin_letter = '\u{2af}'

pub fn on_key_in_text(key: KeyEvent) {
  if not is_shortcut(key) { return }
  before = copy document.text
  follow_shortcut(key)
  text_field.show_change(before)
}

// This hears the keys in the page's fields too.
pub fn on_key_in_page(key: KeyEvent) {
  if is_shortcut(key) and not is_in_field(key) { follow_shortcut(key) }
}

// `in_text_field` leaves out a checkbox, but someone who presses Ctrl+Z on one means to take back
// their click, and not to change the chart.
fn is_in_field(key: KeyEvent) -> Bool {
  key.in_text_field or browser.document.active_element?.matches("[type=checkbox]") == true
}

fn is_shortcut(key: KeyEvent) -> Bool { (key.ctrl or key.meta) and not key.alt }

fn follow_shortcut(key: KeyEvent) {
  match (shortcut_letter(key), key.shift) {
    ("z", false) => document.undo_change()
    ("z", true) | ("y", false) => document.redo_change()
    else => return
  }

  key.prevent_default()
}

// On a layout with no Latin letters, a shortcut goes by the key's place.
fn shortcut_letter(key: KeyEvent) -> Text {
  is_latin = key.key.chars.all(letter => letter <= last_latin_letter)
  (if is_latin { key.key } else { key.code.trim_prefix("Key") }).lower_ascii()
}

// The browser's history knows nothing of the page's changes, so its steps would garble the text.
// It's one history for all fields, so an Undo in another can reach the text, and the reverse.
pub fn before_input_in_page(input: TextEvent) {
  if is_browser_undo(input) and (text_field.is_target_of(input) or text_field.has_focus()) {
    input.prevent_default()
  }
}

pub fn on_input_in_text(input: TextEvent) {
  if is_browser_undo(input) { document.reject_input() } else { document.accept_input() }
}

fn is_browser_undo(input: TextEvent) -> Bool { input.input_type is "historyUndo" | "historyRedo" }
