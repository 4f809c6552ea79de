// The words in a state's box.
//
// Each transition is a row of its state's card, and its wire starts from that row. So wires need no
// labels, and no label can land on another.
import ./grid { Extent, cell_pixels }
import ../rules/chart { Chart, Transition, anything_else }
import ../rules/syntax

pub const title_height = 3
pub const row_height = 2
const longest_text = 200

// How many characters a row shows of a name, a length or its actions. The page scales the chart to
// fit its frame, where long rows would make all the words small.
pub table Medium | longest_in_row: Size {
  page           | 26
  file           | longest_text
}

// A row for entry or exit actions has no transition.
pub data Row { label: Text, detail: Text, transition: Transition? = none, is_faulty: Bool = false }
pub data Card { title: Text, rows: List<Row> }

pub fn card_for(chart: Chart, state: Size, medium: Medium) -> Card {
  (source, limit) = (chart.states[state], medium.longest_in_row)
  var rows = List<Row>()
  for (label, actions) in [("entry", source.entry_actions), ("exit", source.exit_actions)] {
    if not actions.is_empty() { rows.push(Row { label, detail: detail_for(actions, limit) }) }
  }

  for transition in source.transitions {
    is_faulty = chart.reaction(state, transition.event).is_faulty()
    if transition.is_ignore() and not is_faulty and not overrides(chart, state, transition.event) {
      continue
    }

    event = shorten(transition.event, limit)
    label = if transition.after is some(after) {
      syntax.after_words(shorten(after.written_length, limit), event)
    } else {
      event
    }

    detail = if transition.is_ignore() { " ignored" } else { detail_for(transition.actions, limit) }
    rows.push(Row { label, detail, transition, is_faulty })
  }

  Card { title: shorten(source.name, longest_text), rows }
}

// Ignored events would crowd the chart, so one is only drawn if it cancels something of a parent's.
fn overrides(chart: Chart, state: Size, event: Str) -> Bool {
  parents = chart.nesting.path(state).filter(outer => outer != state)
  if event != anything_else {
    return parents.any(it => not chart.transitions_taking(it, event).is_empty())
  }

  parents.any(
    outer => chart.states[outer].transitions.any(
      it => it.event == anything_else or chart.falls_to_anything_else(state, it.event)
    )
  )
}

fn detail_for(actions: [Text], limit: Size) -> Text {
  if actions.is_empty() { "" } else { " / {shorten(actions.join("; "), limit)}" }
}

fn shorten(text: Str, limit: Size) -> Text {
  if text.char_count() <= limit { return text }
  var short = ""
  for letter in text.chars {
    if short.char_count() == limit - 1 { break }
    short.push_char(letter)
  }

  short + "…"
}

pub fn Card.extent(self) -> Extent {
  // The title is larger and bold, and may have a dot after it.
  title = text_pixels(@title) * 6 / 5 + 14
  widest = max(title, @rows.map(row => text_pixels(row.label + row.detail)).max() else 0)
  Extent {
    width: max(10, widest.ceil_div(cell_pixels) + 2),
    height: title_height + @rows.size * row_height + 1,
  }
}

// How far the middle of a row is below the top of its card.
pub fn row_middle(row: Size) -> Int { title_height + row * row_height + row_height / 2 }

// A slight overestimate for 12px Arial, which spares the layout from needing a browser.
fn text_pixels(text: Str) -> Int {
  var tenths = 0
  for letter in text.chars { tenths += letter_tenths(letter) }
  tenths.ceil_div(10)
}

// None may be too small, as a row or as a title, since the error adds up along a long text.
table letter_tenths(letter: Char) -> Int {
  ' ' or '/' or ',' or '.' or 'i' or 'j' or 'l' or 'I' => 34
  ';' or 'f' or 't'        => 38
  'r' or '-' or '(' or ')' => 44
  '+' or '<'..='>' or '~'  => 71
  'm' or 'w' or 'M'        => 101
  'æ'                      => 107
  'W' or '@' or '%' or '&' => 122
  'A'..='Z'                => 94
  '!'..='~'                => 69
  'ß'..='ÿ'                => 74
  '\u{a0}'..='\u{1c3}' or '\u{370}'..='\u{45f}' => 127  // More Latin, and Greek and Cyrillic.
  '‐'..='…'                => 127                       // Dashes and quotes.
  '\u{3040}'..='\u{d7a3}'  => 127                       // Japanese, Chinese and Korean.
  '\u{460}'..='\u{13ff}'   => 150                       // Other alphabets.
  else                     => 210
}
