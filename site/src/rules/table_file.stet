// The state-by-event table as a file for a spreadsheet.
must not panic

import csv
import ./chart { Chart }
import ./wording

pub fn write(chart: Chart) -> Text {
  var writer = csv.Writer.for_people(',')
  writer.write_row([Text("State")] + chart.events)
  for state in 0..chart.states.size {
    cells = chart.events.map(event => wording.full_outcome(chart, state, event))
    writer.write_row([wording.full_name(chart, state)] + cells)
  }

  // Without a byte-order mark, Excel garbles the arrows.
  "\u{feff}" + writer.take_text()
}
