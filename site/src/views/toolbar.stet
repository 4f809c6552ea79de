// The bar along the top, for starting from another chart or taking this one away.
import browser
import icons { Icon }
import uploads
import widgets/dialog
import widgets/menus { Menu, MenuItem }
import widgets/toasts
import ./chart_panel
import ./notation { Notation }
import ../drawing/svg_file
import ../examples/examples { Example }
import ../rules/table_file
import ../state/document
import ../state/walk

// This is some thousands of states, so a larger file was surely picked by accident.
const largest_file = 250_000

pub view Toolbar() {
  var shows_help = false

  <header class="top-bar">
    <h1><Icon name={icons.phone_call}/>"Call State Chart Editor"</h1>
    <Menu class="ghost tool" aria-label="Examples">
      view label() {
        <Icon name={icons.library}/><span class="wide-only">"Examples"</span>
      }
      for example in Example.all {
        <MenuItem on.click={load(example.source, example.title)}>{example.title}</MenuItem>
      }
    </Menu>
    <uploads.FileButton
      class="ghost tool"
      aria-label="Open"
      multiple={false}
      on.files={for file in value { open_file(file) }}
    >
      <Icon name={icons.folder_open}/><span class="wide-only">"Open"</span>
    </uploads.FileButton>
    <Menu class="ghost tool" aria-label="Download">
      view label() {
        <Icon name={icons.download}/><span class="wide-only">"Download"</span>
      }
      <MenuItem on.click={download("txt", document.text)}>"Text"</MenuItem>
      <MenuItem on.click={download_picture()}>"Chart, as SVG"</MenuItem>
      <MenuItem on.click={download("csv", table_file.write(document.chart))}>
        "Table, as CSV"
      </MenuItem>
    </Menu>
    <button class="ghost tool" aria-label="Help" on.click={@shows_help = true}>
      <Icon name={icons.book_open}/><span class="wide-only">"Help"</span>
    </button>
  </header>
  if @shows_help { <Notation on.close={@shows_help = false}/> }
}

fn download(ending: Str, contents: Str) { Files.download(File([contents], "call-states.{ending}")) }

// The picture on the page has shorter rows, and may be a moment behind, so this lays out its own.
action download_picture() {
  skip if running

  download("svg", svg_file.write(await chart_panel.lay_out_in_worker(document.chart, :file)))
}

action open_file(file: File) {
  queue if running

  name = Files.name(file)
  if Files.size(file) > largest_file {
    toasts.show("{name} is too large to be a chart.", kind: :error)
  } else if await Files.read_text(file) is some(text) {
    load(text.replace("\u{feff}", "").replace("\r\n", "\n").replace("\r", "\n"), name)
  } else {
    toasts.show("{name} couldn't be read as text.", kind: :error)
  }
}

action load(text: Text, title: Text) {
  queue if running

  is_own_work =
    not document.text.is_blank() and not Example.all.any(example => example.source == document.text)
  if is_own_work {
    detail =
      "This page keeps one chart. Undo brings yours back, until you reload or edit in another tab."
    if not await dialog.confirm("Replace your chart with “{title}”?", detail, accept: "Replace") {
      return
    }
  }

  document.replace(text)
  walk.restart()
}
