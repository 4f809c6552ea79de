// Comments in the text, as the page takes them.
import test_tabs
import ./pages { has_no_problems, last_step, open_with, position, send }

with test_tabs

const noted_chart = """
  state Talking
    on flash -> Held// park it
  state Held//was -> Parked
    entry play music// loop; softly
    on flash -> Talking
  """

test "a note with no space before it is no part of the call" {
  set_time_limit(120s)
  tab = open_with(noted_chart)
  send(tab, "flash")
  expect last_step(tab) == ["flash", "exit Talking", "enter Held play music"]
  expect position(tab) == "Held" and has_no_problems(tab)
}

test "an address runs whole, without the note that follows it" {
  set_time_limit(120s)
  tab = open_with(noted_chart + " / call sip://desk//2 // note")
  for _ in 0..2 { send(tab, "flash") }
  expect last_step(tab) == ["flash", "exit Held", "do call sip://desk//2", "enter Talking"]
}
