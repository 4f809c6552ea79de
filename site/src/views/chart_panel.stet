// The frame round the chart's picture.
import worker
import extra/zoomable { Zoomable }
import ./chart_picture { ChartPicture }
import ../drawing/cards { Medium }
import ../drawing/diagram { Diagram }
import ../rules/chart { Chart }
import ../state/document

const typing_pause = 120ms

data Picture { chart: Chart, diagram: Diagram }

var picture: Picture? = none

// An outdated picture numbers the states differently, so it mustn't be clicked.
live is_outdated = @picture?.chart != document.chart

// Routing a large chart's wires takes a second or more, which is too long to hold up the keyboard.
pub fn lay_out_in_worker(chart: Chart, medium: Medium) -> Diagram {
  await worker.run(() => diagram.lay_out(chart, medium)) else diagram.lay_out(chart, medium)
}

task keep_picture_current {
  restart on document.chart

  if @picture is not none { await sleep(typing_pause) }
  chart = document.chart
  laid_out = await lay_out_in_worker(chart, :page)
  @picture = Picture { chart, diagram: laid_out }
}

pub view ChartPanel() {
  <section class="panel" aria-label="Chart">
    <header>
      <h2>"Chart"</h2>
      <small class="muted end">"● marks a first state. Click a name to take the call there."</small>
    </header>
    <div class="canvas" inert={@is_outdated}>
      if document.chart.states.is_empty() {
        <p class="empty">"Type a line such as “state Idle”, and its box appears here."</p>
      } else if @picture is some(picture) {
        <Zoomable label="State chart" fills={true} most={16.0}>
          <ChartPicture diagram={picture.diagram}/>
        </Zoomable>
      }
    </div>
  </section>
}
