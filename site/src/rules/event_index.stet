// All that a text says of each of its events: how it's spelled, whether it's listed or a timer, and
// which lines use it. A name may be given here in any of its spellings.
must not panic

import ./chart { timeout }
import ./syntax { name_key }

// `name` is spelled as on the first of the lines, even if that's outside any state.
pub data UsedEvent { name: Text, lines: List<Size> }

data Event {
  // An event that only comes up outside any state isn't in the chart, and has no spelling there.
  spelling: Text? = none,
  // Where its first listing comes, among those of all the listed events.
  place_in_list: Size? = none,
  is_timer: Bool,
  used: UsedEvent? = none,
}

pub type EventIndex { by_key: Map<Text, Event>, listed_count: Size }

pub fn EventIndex.new() -> EventIndex { EventIndex { by_key: Map(), listed_count: 0 } }

fn EventIndex.event(edit self, key: Text) -> edit Event {
  @by_key.get_or_insert(key, Event { is_timer: key == timeout })
}

// The chart keeps the first spelling that it's given, but always writes "timeout" the same way.
fn Event.spell(edit self, key: Str, name: Str) -> Text {
  spelling: Text = @spelling else if key == timeout { key } else { name }
  @spelling = spelling
  spelling
}

// Notes a name on an `events` line, which puts it in the chart.
pub fn EventIndex.note_listing(edit self, name: Str) {
  (key, place) = (name_key(name), @listed_count)
  edit event = @event(key)
  _ = event.spell(key, name)
  if event.place_in_list is none {
    event.place_in_list = place
    @listed_count += 1
  }
}

// Notes a name on an `on`, `after` or `ignore` line, whether or not that's in a state.
pub fn EventIndex.note_use(edit self, name: Str, line: Size, starts_timer: Bool) {
  edit event = @event(name_key(name))
  if starts_timer { event.is_timer = true }
  if edit event.used is some(used) {
    if used.lines.last() != line { used.lines.push(line) }
  } else {
    event.used = UsedEvent { name, lines: [line] }
  }
}

// Puts an event in the chart, and returns its spelling there.
pub fn EventIndex.add_to_chart(edit self, name: Str) -> Text {
  key = name_key(name)
  @event(key).spell(key, name)
}

pub fn EventIndex.is_listed(self, name: Str) -> Bool {
  @by_key.get(name_key(name))?.place_in_list is not none
}

// The chart's events. Their order doesn't depend on where transitions are written, or inserting one
// would shuffle the table's columns.
pub fn EventIndex.in_column_order(self) -> List<Text> {
  ranked = @by_key.filter_map((key, event) => {
    rank = (event.place_in_list else @listed_count, event.is_timer, key == timeout, key)
    (rank, try event.spelling)
  })
  ranked.sorted().map(((_, spelling)) => spelling)
}

pub fn EventIndex.timer_names(self) -> Set<Text> {
  Set.of(@by_key.filter_map((_, event) => if event.is_timer { event.spelling } else { none }))
}

// Listing events is optional, so none is missing from a text that lists none.
pub fn EventIndex.unlisted(self) -> List<UsedEvent> {
  if @listed_count == 0 { return [] }
  @by_key.filter_map(
    (_, event) => if event.is_timer or event.place_in_list is not none { none } else { event.used }
  )
}
