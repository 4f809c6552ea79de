// What the page tests share.
import test_tabs { BoundingBox, BrowserTab, TestFile, css, open_tab, wait }

// Held overrides Call's "clear" and has a conflict, and Talking has no transition for "answer".
pub const small_chart = """
  state Idle
    exit wake
    on answer -> Call / log; beep
  state Call
    entry seize
    exit release
    on clear -> Idle
    after 30s -> Idle
    state Talking
      entry open path
      exit close path
      on flash -> Held
    state Held
      on clear / recall
      on flash -> Talking
      on flash -> Idle
      ignore answer
  """

// Call's credit goes on running while Held's recall does.
pub const credit_chart = """
  state Idle
    on dial -> Call
  state Call
    exit stop billing
    after 1min credit -> Idle / warn
    state Talking
      on hold -> Held
    state Held
      on retrieve -> Talking
      after 45s recall -> Talking / ring
  """

// This is README.md's example.
pub const hold_chart = """
  state Idle
    on lift -> Connected

  state Connected
    entry start billing
    exit stop billing
    on hang up -> Idle / send release
    ignore lift

    state Talking
      on flash -> On Hold

    state On Hold
      on flash -> Talking
      on hang up / ring back    // This overrides Connected's.
      after 30s recall -> Idle
  """

pub fn open_with(text: Str) -> BrowserTab {
  tab = open_tab("/")
  tab.type("Chart text", "")
  tab.paste("Chart text", text)
  wait(200ms)
  tab
}

pub fn edit_text(tab: BrowserTab, text: Str) {
  tab.press_in("Chart text", "ctrl+a")
  tab.paste("Chart text", text)
  expect tab.value("Chart text") == text
  wait(200ms)
}

pub fn choose(tab: BrowserTab, menu: Str, item: Str) {
  tab.click(menu)
  tab.click(item)
}

// The one file that this item of the Download menu gives.
pub fn downloaded(tab: BrowserTab, item: Str) -> TestFile {
  earlier = tab.downloads().size
  choose(tab, "Download", item)
  wait(200ms)
  expect tab.downloads().size == earlier + 1
  tab.downloads()[earlier]
}

pub fn has_no_problems(tab: BrowserTab) -> Bool { tab.is_visible("No conflicts or mistakes") }

// Each problem's message, and then the links to its lines.
pub fn problems(tab: BrowserTab) -> List<Text> { tab.texts(css(".problem p")) }

pub fn problem_kinds(tab: BrowserTab) -> List<Text> { tab.texts(css(".problem .badge")) }

pub fn position(tab: BrowserTab) -> Text { tab.texts(css(".position")).join("") }

pub fn send(tab: BrowserTab, event: Str) { tab.click("Send {event}") }

pub fn wait_for(tab: BrowserTab, length: Str) {
  tab.type("Wait for", length)
  tab.click("Wait")
}

pub fn clock(tab: BrowserTab) -> Text { tab.texts(css(".clock")).join("") }

// The name and the time left on each timer's button that can be clicked.
pub fn times_left(tab: BrowserTab) -> List<Text> {
  tab.texts(css(".key.timer:enabled > *"))
    .chunks(2)
    .map(pair => "{pair[0]} {pair[1].cut_text(" left").0}")
}

// The heading and the lines of the newest step in the call's log.
pub fn last_step(tab: BrowserTab) -> List<Text> {
  tab.texts(css(".call-log li:last-child h3, .call-log li:last-child p"))
}

pub fn runs(tab: BrowserTab, action: Str) -> Int {
  tab.texts(css(".call-log .actions")).count(it => it == action)
}

// The events that head the table's columns.
pub fn column_names(tab: BrowserTab) -> List<Text> {
  headings = tab.texts(css("th"))
  expect headings.first() == "State"
  headings[1..]
}

// The table's counts of unhandled cells and of conflicts.
pub fn tallies(tab: BrowserTab) -> List<Text> { tab.texts(css(".tally")) }

pub fn table_row(tab: BrowserTab, state: Str) -> List<Text> {
  (states, cells) = (tab.texts(css(".state-name")), tab.texts(css(".cell")))
  row = states.find(state) else panic("no row has that name")
  width = cells.size / states.size
  cells[row * width..(row + 1) * width]
}

// Whether `inner` is inside `outer`, and at least `margin` pixels from each of its edges.
pub fn is_inside(inner: BoundingBox, outer: BoundingBox, margin: F64 = 0.0) -> Bool {
  outer.x + margin <= inner.x
    and inner.x + inner.width + margin <= outer.x + outer.width
    and outer.y + margin <= inner.y
    and inner.y + inner.height + margin <= outer.y + outer.height
}
