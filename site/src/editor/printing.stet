// Nothing is printed until the writer has been told of any loose ends.
import widgets/dialog
import ../rules/report { Finding }
import ./work

var is_approved = false

// Whether the sheet, as it is now, has no loose ends but these.
pub fn has_only(listed: [Finding]) -> Bool { work.findings.all(finding => listed.has(finding)) }

pub fn wants_it_anyway(listed: [Finding]) -> Bool {
  await dialog.confirm(
    "Print with {listed.size.with_noun("loose end", "loose ends")}?",
    detail: listed.map(finding => finding.text).join("\n"),
    accept: "Print anyway",
    decline: "Keep editing",
  )
}

pub action print_sheet() {
  skip if running

  if not has_only([]) and not await wants_it_anyway(copy work.findings) { return }
  @is_approved = true
  await next_draw()
  Window.print()
}

// Some browsers return from `print` before they've laid out the pages, so approval lasts until
// they say that they're done.
task end_approval {
  loop {
    await Window.wait_for(["afterprint"])
    @is_approved = false
  }
}

task withdraw_approval {
  restart on work.findings

  @is_approved = false
}

// The browser's own Print command can't be stopped, so it gets the report as a page in front.
pub view PrintedReport() {
  if not @is_approved and not work.findings.is_empty() {
    <section class="printed-report">
      <h2>"{work.title} has loose ends"</h2>
      <ul>
        for at, finding in work.findings key at { <li>{finding.text}</li> }
      </ul>
    </section>
  }
}
