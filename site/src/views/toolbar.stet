// The bar along the top, for starting from another chart or taking this one away.
import icons { Icon }
import uploads
import widgets/dialog
import widgets/menus { Menu, MenuItem }
import widgets/toasts
import ../examples/examples { Example }
import ../state/document
import ../state/walk

// This is some thousands of states, so a larger file was surely picked by accident.
const largest_file = 250_000

pub view Toolbar() {
  <header class="top-bar">
    <h1><Icon name={icons.phone_call}/>"Call State Chart Editor"</h1>
    <Menu class="ghost tool" aria-label="Examples">
      view label() {
        <Icon name={icons.library}/><span class="wide-only">"Examples"</span>
      }
      for example in Example.all {
        <MenuItem on.click={load(example.source, example.title)}>{example.title}</MenuItem>
      }
    </Menu>
    <uploads.FileButton
      class="ghost tool"
      aria-label="Open"
      multiple={false}
      on.files={for file in value { open_file(file) }}
    >
      <Icon name={icons.folder_open}/><span class="wide-only">"Open"</span>
    </uploads.FileButton>
  </header>
}

action open_file(file: File) {
  queue if running

  name = Files.name(file)
  if Files.size(file) > largest_file {
    toasts.show("{name} is too large to be a chart.", kind: :error)
  } else if await Files.read_text(file) is some(text) {
    load(text.replace("\u{feff}", "").replace("\r\n", "\n").replace("\r", "\n"), name)
  } else {
    toasts.show("{name} couldn't be read as text.", kind: :error)
  }
}

action load(text: Text, title: Text) {
  queue if running

  is_own_work =
    not document.text.is_blank() and not Example.all.any(example => example.source == document.text)
  if is_own_work {
    detail = "This page keeps one chart. Undo brings yours back, until you reload."
    if not await dialog.confirm("Replace your chart with “{title}”?", detail, accept: "Replace") {
      return
    }
  }

  document.replace(text)
  walk.restart()
}
