// The page's frame.
import icons { Icon }
import extra/panes { Pane, Panes }
import ./views/call_panel { CallPanel }
import ./views/editor { Editor }

const columns = [
  Pane { label: "Text", size: 360, least: 240, collapses: true },
  Pane { label: "Preview", least: 480 },
]

view Page() {
  <div class="app">
    <header class="top-bar">
      <h1><Icon name={icons.phone_call}/>"Call State Chart Editor"</h1>
    </header>
    <main>
      <Panes panes={columns}>
        view pane(index) {
          if index == 0 { <Editor/> } else { <CallPanel/> }
        }
      </Panes>
    </main>
  </div>
}
