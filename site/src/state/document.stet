// The chart's text, which everything else on the page is worked out from.
import storage
import extra/code_view { CodeField, Mark }
import ../examples/examples
import ../rules/problems
import ../rules/reader

live saved = storage.slot(
  "chart",
  Text(examples.subscriber_line),
  area: :unsent,
  on.outside_change: follow_other_tab(),
)

pub var text = @saved.value

live reading = reader.read(@text)
pub live chart = @reading.chart
pub live found_problems = problems.find(@reading)

fn follow_other_tab() { @text = @saved.value }

pub fn replace(changed: Str) {
  @text = changed
  @saved.set(@text)
}

// The field is declared here because only this file may change the text. No highlighter knows our
// notation, but JSON's picks out its comments, capitalized names and lengths of time.
pub view Field(marks: [Mark]) {
  <CodeField
    id="source"
    aria-label="Chart text"
    language="json"
    marks={marks}
    value={edit @text}
    on.input={@saved.set(@text)}
  />
}

// Puts the caret at the end of a line.
pub fn show_line(line: Size) {
  var before = @text.lines()
  before.truncate(line)
  Window.focus("source")
  Window.place_caret("source", before.join("\n"))
}
