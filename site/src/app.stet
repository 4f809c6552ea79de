// The page's frame.
import extra/panes { Pane, Panes }
import widgets/dialog
import widgets/toasts
import widgets/tooltips

import ./views/call_panel { CallPanel }
import ./views/cell_dialog { CellDialog }
import ./views/chart_panel { ChartPanel }
import ./views/editor { Editor }
import ./views/event_table { EventTable }
import ./views/toolbar { Toolbar }
import ./views/undo_requests

// Below this width, the panels go one under another.
const least_width_for_panes = 960

var window_size = Window.size()

task follow_window {
  loop {
    await Window.wait_for(["resize"])
    @window_size = Window.size()
  }
}

const text_and_preview = [
  Pane { label: "Text", size: 360, least: 240, collapses: true },
  Pane { label: "Preview", least: 480 },
]

live upper_and_lower = [
  Pane { label: "Chart and call", least: 200 },
  Pane {
    label: "Table",
    size: (@window_size.1 * 39 / 100).clamp(120, 600),
    least: 120,
    collapses: true,
  },
]

const chart_and_call = [
  Pane { label: "Chart", least: 200 },
  Pane { label: "Call", size: 290, least: 240, collapses: true },
]

view Page() {
  <div
    class="app"
    on.keydown={undo_requests.on_key_in_page(event)}
    on.beforeinput={undo_requests.before_input_in_page(event)}
  >
    <Toolbar/>
    if @window_size.0 < least_width_for_panes { <OneColumn/> } else { <SideBySide/> }
    <CellDialog/>
    <dialog.ConfirmDialog/>
    <toasts.ToastList/>
    <tooltips.Tooltips popup_class="cell-tip"/>
  </div>
}

view OneColumn() {
  <main class="one-column">
    <ChartPanel/>
    <CallPanel/>
    <EventTable/>
    <Editor/>
  </main>
}

view SideBySide() {
  <main>
    <Panes panes={text_and_preview}>
      view pane(index) {
        if index == 0 { <Editor/> } else { <Preview/> }
      }
    </Panes>
  </main>
}

view Preview() {
  <Panes panes={@upper_and_lower} is_stacked={true}>
    view pane(index) {
      if index == 0 { <ChartAndCall/> } else { <EventTable/> }
    }
  </Panes>
}

view ChartAndCall() {
  <Panes panes={chart_and_call}>
    view pane(index) {
      if index == 0 { <ChartPanel/> } else { <CallPanel/> }
    }
  </Panes>
}
