// Starting over, and moving a sheet in and out of the browser as a file.
import browser
import icons { Icon }
import json
import uploads
import widgets/dialog
import widgets/menus
import widgets/toasts
import ../rules/draft { Draft }
import ../rules/example { cabinet }
import ../rules/manual { Manual }
import ./work

// The browser holds one sheet, so this asks before it replaces any work.
fn switch_to(next: Draft) {
  has_work = work.written != cabinet and work.written != Manual.blank().draft
  detail = "To keep “{work.title}”, save it to a file first."
  if has_work
      and not await dialog.confirm("Replace this sheet?", detail: detail, accept: "Replace") {
    return
  }

  work.apply(:replace(next))
  Window.scroll("desk", 0, 0)
}

action start_from(next: Draft) {
  skip if running

  await switch_to(next)
}

action open_file(file: File) {
  queue if running

  text = await Files.read_text(file)
    else return toasts.show("That file couldn't be read as text.", kind: :error)
  opened = Manual.read(text) catch refusal {
    return toasts.show("That file wasn't opened. {refusal.reason}", kind: :error, duration: 10s)
  }

  await switch_to(opened.draft)
}

fn save_file() {
  Files.download(File([json.encode(work.written)], "{work.title}.json"))
}

pub view FileButtons() {
  <menus.Menu class="ghost" aria-label="New">
    view label() {
      <Icon name={icons.file_plus}/><span class="wide-only">"New"</span>
    }
    <menus.MenuItem on.click={start_from(Manual.blank().draft)}>"Blank sheet"</menus.MenuItem>
    <menus.MenuItem on.click={start_from(cabinet)}>"Example cabinet"</menus.MenuItem>
  </menus.Menu>
  <uploads.FileButton
    class="ghost"
    aria-label="Open"
    accept=".json"
    multiple={false}
    on.files={for file in value { open_file(file) }}
  >
    <Icon name={icons.folder_open}/><span class="wide-only">"Open"</span>
  </uploads.FileButton>
  <button class="ghost" aria-label="Save file" on.click={save_file()}>
    <Icon name={icons.download}/><span class="wide-only">"Save file"</span>
  </button>
}
