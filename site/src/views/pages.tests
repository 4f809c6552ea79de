// What the page tests share.
import test_tabs { BrowserTab, open_tab }

// Held overrides Call's "clear" and has a conflict, and Talking has no transition for "answer".
pub const small_chart = """
  state Idle
    exit wake
    on answer -> Call / log; beep
  state Call
    entry seize
    exit release
    on clear -> Idle
    after 30s -> Idle
    state Talking
      entry open path
      exit close path
      on flash -> Held
    state Held
      on clear / recall
      on flash -> Talking
      on flash -> Idle
      ignore answer
  """

pub fn open_with(text: Str) -> BrowserTab {
  tab = open_tab("/")
  tab.type("Chart text", text)
  tab
}
