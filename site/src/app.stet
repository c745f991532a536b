import widgets/dialog
import widgets/shortcuts
import widgets/toasts
import widgets/tooltips
import ./drawing/assembly { units_of }
import ./drawing/omissions { omissions_in, drawn_in }
import ./editor/outline { Outline }
import ./editor/printing { PrintedReport }
import ./editor/checks { Checks }
import ./editor/part_form { PartDialog }
import ./editor/carrying { Carried }
import ./editor/tray { Tray }
import ./editor/desk { Desk }
import ./editor/inspector { HowToBegin, Inspector }
import ./editor/toolbar { Toolbar }
import ./editor/work { Direction }
import ./rules/report { report }
import ./rules/sheet { Sheet }

// At the moment of printing, the pages are those of one manual, and the writer has said yes to one
// question that had the words of all of its loose ends.
claim before Window.print() {
  work.printed == Sheet.of(work.current) and work.written == work.current.draft
}

claim before Window.print() {
  loose_ends = report(work.current, work.omissions)
  loose_ends.is_empty() or any dialog.confirm(_, detail) returned true {
    every finding in loose_ends { detail.contains(finding.text) }
  }
}

// What's said not to be drawn is worked out from that manual's own pictures.
claim before Window.print() {
  units = units_of(work.current.draft)
  work.omissions == omissions_in(work.current.draft, units, drawn_in(units))
}

// The browser's own `window.print()` would go round those claims.
claim never uses Window.print except [Window.print]

const commands = [
  shortcuts.Command { id: Direction.undo, label: "Undo", keys: "mod+z" },
  shortcuts.Command { id: Direction.redo, label: "Redo", keys: "mod+shift+z" },
  shortcuts.Command { id: Direction.redo, label: "Redo", keys: "mod+y" },
]

// A narrow window has room for only one of the side panels, below the pages.
table Pane | label: Str {
  tray     | "Tray"
  step     | "Edit step"
  checks   | "Checks"
}

view Page() {
  var pane = Pane.tray
  var listener = shortcuts.Listener()

  <div
    class="app showing-{@pane.name}"
    on.keydown.escape={carrying.let_go()}
    on.keydown={
      printing.hear_key(event)
      if @listener.press(event, commands) is some(direction) { work.undo_or_redo(direction) }
    }
  >
    <Toolbar/>
    <Tray/>
    <Outline/>
    <PrintedReport/>
    <Desk/>
    <aside class="sidebar">
      if work.selected is some(block) {
        <Inspector key={block.step.id} block={block}/>
      } else {
        <HowToBegin/>
      }
      <Checks/>
    </aside>
    <div class="segmented panel-switch" role="group" aria-label="Panel to show">
      for choice in Pane.all {
        <button aria-pressed={@pane == choice} on.click={@pane = choice}>{choice.label}</button>
      }
    </div>
    <Carried/>
    <PartDialog/>
    <dialog.ConfirmDialog/>
    <toasts.ToastList/>
    <tooltips.Tooltips/>
  </div>
}
