// The manual that's being written. Every edit comes through here, and is saved at once.
import storage
import extra/undo
import widgets/toasts
import ../rules/report { report }
import ../drawing/assembly { units_of }
import ../drawing/omissions { drawn_in, notes_on, omissions_in }
import ../drawing/units { without }
import ../rules/changes { Change }
import ../rules/draft { Draft }
import ../rules/example { cabinet }
import ../rules/manual { Manual }
import ../rules/sheet { Sheet }

// Earlier versions of the page kept the sheet here. It stands in until the first save.
live earlier =
  storage.slot("sheet", cabinet, from_text: read_saved, on.outside_change: forget_history())

// Only this area outlasts a crash of the browser.
live saved = storage.slot(
  "sheet",
  cabinet,
  from_text: read_saved,
  area: :unsent,
  on.outside_change: forget_history(),
)

live latest = @saved.found else @earlier.value

pub live current = Manual.of(@latest) catch _ { panic("only manuals are saved") }

pub live written = @current.draft
pub live printed = Sheet.of(@current)

// What each step leaves built, by the step's id.
pub live units = units_of(@written)

// Those of the steps that have "Show the picture" ticked. The pages draw only these, so a picture
// that's left out is gone from every place at once.
pub live ticked_units = without(@units, @unticked_steps)
live unticked_steps = @written.steps().filter(step => not step.shows_picture).map(step => step.id)

// The doors and drawers that there's room to draw. Typing leaves the units as they are, so it skips
// this.
live drawn_on_faces = drawn_in(@units)

// Those that there's no room for, and the sentences that tell the writer so in each step.
pub live omissions = omissions_in(@written, @units, @drawn_on_faces)
pub live omission_notes = notes_on(@omissions, @written)

pub live findings = report(@current, @omissions)
pub live title = if @written.title.is_blank() { "Untitled" } else { @written.title.trim() }

var history = undo.History<Draft>.new(max_steps: 200)
pub live can_undo = @history.can_undo()
pub live can_redo = @history.can_redo()

// The latest edit and its time, which let a burst of typing be one step to undo.
var last_change: Change? = none
var changed_at = Clock.monotonic()
const pause_between_bursts = 2s

var chosen_id: Int? = none

// The step that's being worked on. There's always one, unless the sheet has no steps.
pub live selected =
  @printed.blocks().first_where(block => block.step.id == @chosen_id) else @printed.blocks().first()

pub fn select(id: Int) { @chosen_id = id }

fn read_saved(text: Str) -> Draft? {
  (Manual.read(text) catch _ { return none }).draft
}

task warn_if_unreadable {
  run while @saved.is_unreadable or (@earlier.is_unreadable and @saved.found is none)

  stand_in = if @earlier.found is none { "the example" } else { "an older one" }
  toasts.show(
    "The sheet that this browser kept couldn't be read, so this is {stand_in}.",
    kind: :error,
    duration: 0s,
  )
}

// Makes a change, or else tells the writer why not and returns false.
pub fn apply(change: Change) -> ignorable Bool {
  // Unless the tab is out of date, only the rules refuse a change.
  spec is_allowed = (old @current).after(change) succeeds
  claim if result { is_allowed }
  claim if is_allowed { result or finds_newer_sheet returned true }

  if had_to_catch_up() { return false }
  prove identical(@current, old @current)
  next = @current.after(change) catch refusal {
    toasts.show("Not changed. {refusal.reason}", duration: 8s)
    return false
  }

  if next == @current { return true }
  if not continues_burst(change) { @history.record(@written) }
  @last_change = change
  @changed_at = Clock.monotonic()
  @saved.set(next.draft)
  true
}

// A tab that the browser has frozen misses what the others save. What the writer then asks for goes
// by a sheet that's no longer there, so she's shown the new one instead.
fn had_to_catch_up() -> Bool {
  if not finds_newer_sheet() { return false }
  toasts.show("Not changed. Another tab has changed the sheet, so look again first.", duration: 8s)
  true
}

fn finds_newer_sheet() -> Bool {
  // A tab is out of date just when reading what's saved gives it a different sheet.
  claim result == (@written != old @written)
  claim never uses Storage.set

  seen = copy @written
  @earlier.read_again()
  @saved.read_again()
  @written != seen
}

fn continues_burst(change: Change) -> Bool {
  last = @last_change else return false
  change.types_on_from(last) and Clock.monotonic() - @changed_at < pause_between_bursts
}

pub fn objection_to(change: Change) -> Text? {
  _ = @current.after(change) catch refusal { return refusal.reason }
  none
}

pub type Direction = undo | redo

pub fn undo_or_redo(direction: Direction) {
  if had_to_catch_up() { return }
  var restored = copy @written
  has_moved = match direction {
    :undo => @history.undo(edit restored)
    :redo => @history.redo(edit restored)
  }

  if has_moved { @saved.set(restored) }
  @last_change = none
}

// After another tab has saved, Undo here would erase that tab's work.
fn forget_history() {
  @history.clear()
  @last_change = none
}
