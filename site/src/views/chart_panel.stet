// The frame round the chart's picture.
import extra/zoomable { Zoomable }
import ./chart_picture { ChartPicture }
import ../drawing/diagram
import ../state/document

pub view ChartPanel() {
  live laid_out = diagram.lay_out(document.chart)

  <section class="panel" aria-label="Chart">
    <header>
      <h2>"Chart"</h2>
      <small class="muted end">
        "● is entered first. Click a state's name to take the call there."
      </small>
    </header>
    <div class="canvas">
      if document.chart.states.is_empty() {
        <p class="empty">"Type a line such as “state Idle”, and its box appears here."</p>
      } else {
        <Zoomable label="State chart" fills={true} most={16.0}>
          <ChartPicture diagram={@laid_out}/>
        </Zoomable>
      }
    </div>
  </section>
}
