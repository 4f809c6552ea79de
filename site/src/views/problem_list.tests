// Conflicts, mistakes and warnings, as the page lists them under the text.
import test_tabs { css }
import ./pages { column_names, edit_text, open_with, problem_kinds, problems }

with test_tabs

test "conflicts come first, then mistakes and warnings, and more warnings once there's no mistake" {
  set_time_limit(120s)
  text = """
    events go
    state A
      on exit / log
      after 1min 30sec -> B
      on wink -> Typo
      on go -> B
      on go -> A
    state B
      Exit Pending
        on timeout -> A
    state C
    """
  conflict: List<Text> = ["A has 2 transitions for “go”. Line 6 Line 7"]
  warnings: List<Text> = [
    "This line is for an event called “exit”. For an exit action, write “exit log”. If it is an event, list it in an events line. Line 3",
    "“30sec” is read as this timer's name, and not as a part of its length. A part is a number with ms, s, min or h, as in 1min 30s. Line 4",
    "This line isn't a state, but has lines indented under it. Begin it with “state”, or line them up with it. Line 9",
    "“exit” isn't in any events line. Line 3",
    "“wink” isn't in any events line. Line 5",
  ]
  tab = open_with(text)
  expect problems(tab) == conflict + ["No state is called “Typo”. Line 5"] + warnings
  expect problem_kinds(tab) == [Text("Conflict"), "Mistake"] + List.filled(5, Text("Warning"))

  edit_text(tab, text.replace("Typo", "B"))
  expect problems(tab)
    == conflict + warnings + [
      "No “timeout” timer reaches B. Line 10",
      "No call can leave B. Line 8",
      "No call can reach C. Line 11",
    ]
  expect problem_kinds(tab) == [Text("Conflict")] + List.filled(8, Text("Warning"))
}

test "a line outside any state spells its event's warning, but makes and spells no column" {
  set_time_limit(120s)
  tab = open_with("""
    on WINK -> A
    ignore reset
    state A
      on Wink, Flash -> A
      after 2s Guard / log
      ignore TimeOut
    events FLASH, GUARD
    """)
  expect column_names(tab) == ["Flash", "Guard", "Wink", "timeout"]
  expect problems(tab) == [
    "Indent this line under the state that it belongs to. Line 1",
    "Indent this line under the state that it belongs to. Line 2",
    "“WINK” isn't in any events line. Line 1 Line 4",
    "“reset” isn't in any events line. Line 2",
  ]
  expect problem_kinds(tab) == ["Mistake", "Mistake", "Warning", "Warning"]
}

test "a state with no name or a bad one is kept, and each mistake says how to mend it" {
  set_time_limit(120s)
  tab = open_with("""
    state
      entry ring -> B
      exit stop -> B
      on x
    state B/C
    """)
  expect tab.texts(css(".state-name")) == ["(unnamed)", "B/C"]
  expect problems(tab) == [
    "Give the state a name. Line 1",
    "An action can't have an arrow in it. Only “on” and “after” move a call. Line 2",
    "An action can't have an arrow in it. Only “on” and “after” move a call. Line 3",
    "Say what happens, with “-> State” or “/ action”. Line 4",
    "A state's name can't have “/” or an arrow in it. Line 5",
  ]
  expect problem_kinds(tab) == List.filled(5, Text("Mistake"))
}
