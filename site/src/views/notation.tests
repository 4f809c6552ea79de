import test_tabs { css, open_tab, role }
import ../rules/reader

with test_tabs

test "every line that the help shows can be used as it is" {
  set_time_limit(120s)
  tab = open_tab("/")
  tab.click("Help")
  lines = tab.texts(css("dt code"))
  expect lines.size == 11
    and lines.has("after 1min 30s -> Idle")
    and lines.has("on anything else / send STATUS")
    and tab.is_visible(role(:dialog))
  expect reader.read(lines.join("\n  ") + "\nstate Talking\nstate Idle").mistakes.is_empty()
  warnings = tab.texts(css("dialog li")).filter(it => it.contains("gets a warning"))
  for example in ["“after 1min 30sec”", "“on entry / play tone”"] {
    expect warnings.any(it => it.contains(example))
  }

  tab.click("Close")
  expect not tab.is_visible(role(:dialog))
}
