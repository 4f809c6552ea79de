import test_tabs { BoundingBox, BrowserTab, css, open_tab, wait }
import ./pages { is_inside, last_step, open_with, position, small_chart }

with test_tabs

fn touches(a: BoundingBox, b: BoundingBox) -> Bool {
  BoundingBox { x: a.x - 1.0, y: a.y - 1.0, width: a.width + 2.0, height: a.height + 2.0 }.overlaps(
    b
  )
}

fn click_row(tab: BrowserTab, label: Str) { tab.click(css(".chart .ready .label", text: label)) }

test "the boxes are nested as the states are, and each transition that moves has a wire" {
  set_time_limit(120s)
  tab = open_with(small_chart)
  expect tab.texts(css(".chart .heading text")) == ["Idle", "Call", "Talking", "Held"]
  expect tab.texts(css(".chart .heading:has(.start) text")) == ["Idle", "Talking"]
  [idle, call, talking, held] = tab.bounding_boxes(css(".chart .box")) else panic("there are four")
  expect is_inside(talking, call, margin: 1.0) and is_inside(held, call, margin: 1.0)
  expect not idle.overlaps(call) and not talking.overlaps(held)
  expect tab.count(css(".chart .wire")) == 6 and tab.count(css(".chart .wire.faulty")) == 2
}

test "clicking a row sends its event, and lights the wire and the boxes" {
  set_time_limit(120s)
  tab = open_with(small_chart)
  click_row(tab, "answer")
  click_row(tab, "flash")
  expect tab.texts(css(".chart .active .heading text")) == ["Call", "Held"]
  boxes = tab.bounding_boxes(css(".chart .box"))
  expect touches(tab.bounding_box(css(".taken circle")), boxes[2])
  expect touches(tab.bounding_box(css(".taken .arrowhead")), boxes[3])
  click_row(tab, "after 30s")
  expect position(tab) == "Idle"
}

test "an overridden row can't be taken, and nor can one side of a conflict" {
  set_time_limit(120s)
  tab = open_with(small_chart)
  tab.click("Take the call to Held")
  expect tab.texts(css(".chart .overridden")) == ["clear"]
  tab.click(css(".chart .overridden"))
  expect last_step(tab) == ["flash", "exit Talking close path", "enter Held"]
  tab.click(css(".chart .line.faulty + .line.faulty"))
  expect last_step(tab) == ["flash", "Lines 15 and 16 conflict, so nothing ran."]
  expect position(tab) == "Call › Held" and tab.count(css(".taken")) == 0
}

test "clicking a state's name takes the call there, if any events can" {
  set_time_limit(120s)
  tab = open_with(small_chart + "\nstate Lost")
  tab.click(css(".chart .heading text", text: "Held"))
  expect tab.texts(css(".call-log h3")) == ["Call starts", "answer", "flash"]
  tab.click(css(".chart .heading text", text: "Lost"))
  expect tab.is_visible("No events lead from Held to Lost.") and position(tab) == "Call › Held"
}

test "the words fit in their boxes" {
  set_time_limit(120s)
  tab = open_tab("/")
  wait(200ms)
  strips = tab.bounding_boxes(css(".chart .strip"))
  for index, words in tab.bounding_boxes(css(".chart text")) {
    expect words.x + words.width <= strips[index].x + strips[index].width
  }
}

test "the picture takes no clicks until it has caught up with the text" {
  set_time_limit(120s)
  tab = open_with(small_chart)
  tab.type("Chart text", "state Lone")
  expect tab.attribute(css(".canvas"), "inert") is not none
  wait(200ms)
  expect tab.attribute(css(".canvas"), "inert") is none
  expect tab.texts(css(".chart .heading text")) == ["Lone"]
}

test "pointing at a row picks out its wire" {
  set_time_limit(120s)
  tab = open_with(small_chart)
  tab.hover(css(".chart .label", text: "after 30s"))
  boxes = tab.bounding_boxes(css(".chart .box"))
  expect touches(tab.bounding_box(css(".pointed circle")), boxes[1])
  expect touches(tab.bounding_box(css(".pointed .arrowhead")), boxes[0])
  tab.hover("Help")
  expect tab.count(css(".pointed")) == 0
}
