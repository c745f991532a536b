import widgets/shortcuts
import widgets/toasts
import widgets/tooltips
import ./editor/checks { Checks }
import ./editor/part_form { PartDialog }
import ./editor/carrying { Carried }
import ./editor/tray { Tray }
import ./editor/desk { Desk }
import ./editor/inspector { Inspector }
import ./editor/toolbar { Toolbar }
import ./editor/work

type Shortcut = undo | redo

const commands = [
  shortcuts.Command { id: Shortcut.undo, label: "Undo", keys: "mod+z" },
  shortcuts.Command { id: Shortcut.redo, label: "Redo", keys: "mod+shift+z" },
  shortcuts.Command { id: Shortcut.redo, label: "Redo", keys: "mod+y" },
]

fn run(shortcut: Shortcut) {
  match shortcut {
    :undo => work.step_back()
    :redo => work.step_forward()
  }
}

view Page() {
  var listener = shortcuts.Listener()

  <div
    class="app"
    on.keydown.escape={carrying.let_go()}
    on.keydown={if @listener.press(event, commands) is some(shortcut) { run(shortcut) }}
  >
    <Toolbar/>
    <Tray/>
    <Desk/>
    <aside class="sidebar">
      if work.selected is some(block) { <Inspector key={block.step.id} block={block}/> }
      <Checks/>
    </aside>
    <Carried/>
    <PartDialog/>
    <toasts.ToastList/>
    <tooltips.Tooltips/>
  </div>
}
