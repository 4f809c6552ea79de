// All that a text says of each of its events: how it's spelled, whether it's listed or a timer, and
// which lines use it. A name may be given here in any of its spellings.
must not panic

import ./chart { timeout }
import ./syntax { name_key }

// `name` is spelled as on the first of the lines, even if that's outside any state.
pub data UsedEvent { name: Text, lines: List<Size> }

data Event {
  // An event that only comes up outside any state isn't in the chart, and has no spelling there.
  spelling: Text? = none,
  is_timer: Bool,
  used: UsedEvent? = none,
}

// `listed_keys` is in the order of the `events` lines.
pub type EventIndex { by_key: Map<Text, Event>, listed_keys: Set<Text> }

pub fn EventIndex.new() -> EventIndex { EventIndex { by_key: Map(), listed_keys: Set() } }

fn EventIndex.event(edit self, key: Text) -> edit Event {
  @by_key.get_or_insert(key, Event { is_timer: key == timeout })
}

// The chart keeps the first spelling that it's given, but always writes "timeout" the same way.
fn Event.spell(edit self, key: Str, name: Str) -> Text {
  spelling: Text = @spelling else if key == timeout { key } else { name }
  @spelling = spelling
  spelling
}

// Notes a name on an `events` line, which puts it in the chart.
pub fn EventIndex.note_listing(edit self, name: Str) {
  key = name_key(name)
  _ = @event(key).spell(key, name)
  @listed_keys.add(key)
}

// Notes a name on an `on`, `after` or `ignore` line, whether or not that's in a state.
pub fn EventIndex.note_use(edit self, name: Str, line: Size, is_after_line: Bool) {
  edit event = @event(name_key(name))
  if is_after_line { event.is_timer = true }
  if edit event.used is some(used) {
    if used.lines.last() != line { used.lines.push(line) }
  } else {
    event.used = UsedEvent { name, lines: [line] }
  }
}

// Puts an event in the chart, and returns its spelling there.
pub fn EventIndex.add_to_chart(edit self, name: Str) -> Text {
  key = name_key(name)
  @event(key).spell(key, name)
}

// The chart's spelling of this name, if it has one.
pub fn EventIndex.as_in_chart(self, name: Str) -> Text {
  @by_key.get(name_key(name))?.spelling else name
}

pub fn EventIndex.is_listed(self, name: Str) -> Bool { @listed_keys.has(name_key(name)) }

// The chart's events. Their order doesn't depend on where transitions are written, or inserting one
// would shuffle the table's columns.
pub fn EventIndex.in_column_order(self) -> List<Text> {
  others = @by_key.keys().filter(key => not @listed_keys.has(key))
  in_order = others.sorted_by(key => (@by_key.get(key)?.is_timer == true, key == timeout, key))
  (@listed_keys.keys() + in_order).filter_map(key => @by_key.get(key)?.spelling)
}

pub fn EventIndex.timer_names(self) -> Set<Text> {
  Set.of(@by_key.filter_map((_, event) => if event.is_timer { event.spelling } else { none }))
}

// Listing events is optional, so none is missing from a text that lists none.
pub fn EventIndex.unlisted(self) -> List<UsedEvent> {
  if @listed_keys.is_empty() { return [] }
  @by_key.filter_map((key, event) => if event.is_timer or @listed_keys.has(key) {
    none
  } else {
    event.used
  })
}
