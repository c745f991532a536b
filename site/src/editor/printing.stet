// Nothing is printed until the writer has been told of any loose ends.
import browser
import widgets/dialog
import widgets/shortcuts
import ../rules/report { Finding, as_lines, report }
import ./carrying
import ./work

// The loose ends that the writer has said yes to, for the printing that's under way.
var approved: List<Finding> = []

// How often printing has been asked for. The pages of steps start afresh each time.
pub var requests = 0

// Whether the sheet, as it is now, has no loose ends but these.
pub fn has_only(listed: [Finding]) -> Bool {
  claim result == every finding in report(work.current, work.omissions) { listed.has(finding) }

  work.findings.all(finding => listed.has(finding))
}

pub fn wants_it_anyway(listed: [Finding]) -> Bool {
  claim if result {
    any dialog.confirm(_, detail) returned true {
      every finding in listed { detail.contains(finding.text) }
    }
  }

  claim result or dialog.confirm returned false

  await dialog.confirm(
    "Print with {listed.size.with_noun("loose end", "loose ends")}?",
    detail: as_lines(listed),
    accept: "Print anyway",
    decline: "Keep editing",
  )
}

// What's half done mustn't reach the paper, so a drag is called off and a typed number is entered.
fn settle() {
  @requests += 1
  carrying.let_go()
  finish_typing()
}

// A typed number takes effect when its field is left, so this leaves the field and comes back.
fn finish_typing() {
  field = document.query_selector("input:focus") else return
  field.blur()
  field.focus(prevent_scroll: true)
}

// The style sheet puts this at the foot of each sheet of paper. Setting it restyles the whole page,
// which is too slow to do as the title is typed.
fn share_title() {
  document.document_element.style.set_property("--title", "\"{CSS.escape(work.title)}\"")
}

// The page doesn't hear the beforeprint of its own printing until that's over, so it gets ready
// here.
fn bring_paper_up_to_date() {
  await next_draw()
  share_title()
}

pub action print_sheet() {
  skip if running

  await ask_and_print()
}

// The sheet can change during any wait, so none comes between a check and the printing.
fn ask_and_print() {
  // It does print, unless the writer says no.
  claim if succeeds { Window.print called or wants_it_anyway returned false }

  settle()
  await bring_paper_up_to_date()
  if work.findings.is_empty() { return Window.print() }
  loop {
    @approved = []
    listed = copy work.findings
    if not await wants_it_anyway(listed) { return }
    @approved = listed
    await bring_paper_up_to_date()
    if has_only(listed) { return Window.print() }
  }
}

const print_keys = [shortcuts.Command { id: (), label: "Print", keys: "mod+p" }]
var listener = shortcuts.Listener()

// A key press never leaves a dialog, so the page and its dialogs each call this.
pub fn hear_key(key: KeyEvent) {
  if @listener.press(key, print_keys) is not none { print_sheet() }
}

// This is for the browser's own Print command.
task settle_before_print {
  loop {
    await Window.wait_for(["beforeprint"])
    settle()
    share_title()
  }
}

// Some browsers return from `print` before they've laid out the pages, so approval lasts until
// they say that they're done.
task end_approval {
  loop {
    await Window.wait_for(["afterprint"])
    @approved = []
  }
}

// The browser's own Print command can't be stopped, so it gets the report as a page in front.
pub view PrintedReport() {
  if not has_only(@approved) {
    <section class="printed-report">
      <h2>"{work.title} has loose ends"</h2>
      <ul>
        for at, finding in work.findings key at { <li>{finding.text}</li> }
      </ul>
    </section>
  }
}
