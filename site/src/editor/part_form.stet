// The dialog for a new part, or for changing one.
import widgets/dialog
import widgets/toasts
import ../paper/figures { PartFigure }
import ../rules/parts {
  Diameter, Fastener, FastenerKind, Fitting, Length, Packed, Panel, PanelSize, Part, Place, Shape,
}
import ./printing
import ./work

// An existing part is kept as it was when the form opened.
type Subject = new | existing(Part)

var subject: Subject? = none

pub fn open_new() { @subject = :new }
pub fn open(id: Int) { @subject = :existing(work.written.part(id) else return) }
fn close() { @subject = none }

table Family | label: Str {
  panel      | "Panel"
  fastener   | "Fastener"
  fitting    | "Fitting"
}

// What's in the form's fields, for every family at once. A size is none while it's invalid.
data Entries {
  family: Family = :panel,
  place: Place = :side,
  length: PanelSize? = 800,
  width: PanelSize? = 400,
  thickness: PanelSize? = 18,
  kind: FastenerKind = :countersunk,
  diameter: Diameter? = 4,
  shank: Length? = 30,
  fitting: Fitting = :cam,
}

fn Entries.of(shape: Shape) -> Entries {
  match shape {
    :panel(Panel { place, length, width, thickness }) => Entries { place, length, width, thickness }
    :fastener(Fastener { kind, diameter, length }) => Entries {
      family: :fastener,
      kind,
      diameter,
      shank: length,
    }
    :fitting(fitting) => Entries { family: :fitting, fitting }
  }
}

fn Entries.shape(self) -> Shape? {
  match @family {
    :panel => Shape.panel(Panel {
      place: @place,
      length: try @length,
      width: try @width,
      thickness: try @thickness,
    })
    :fastener =>
      Shape.fastener(Fastener { kind: @kind, diameter: try @diameter, length: try @shank })
    :fitting => Shape.fitting(@fitting)
  }
}

fn Entries.usual_name(self) -> Text {
  match @family {
    :panel => @place.label
    :fastener => @kind.label
    :fitting => @fitting.label
  }
}

pub view PartDialog() {
  if @subject is some(current) {
    <dialog.AlertDialog
      aria-label="Part"
      class="part-dialog"
      on.close={close()}
      on.keydown={printing.hear_key(event)}
    >
      <PartForm key={current} original={if current is :existing(part) { part } else { none }}/>
    </dialog.AlertDialog>
  }
}

view PartForm(original: Part?) {
  var name: Text = original?.name else ""
  var packed: Packed? = original?.packed else 1
  var entries = original.map(part => Entries.of(part.shape)) else Entries {}
  var keeps_spares = true
  live tally = original.map(part => work.printed.tally(part))
  live spares = @tally?.spares else 0

  fn save() {
    if original is some(opened) and not may_change(opened) { return }
    part = Part {
      id: original?.id else work.written.new_part_id(),
      name: if @name.is_blank() { @entries.usual_name() } else { @name.trim() },
      shape: @entries.shape() else return,
      packed: @packed else return,
    }

    // Spares that the box no longer has aren't remembered.
    kept = if @keeps_spares { min(@spares, part.room_for_spares(@tally?.used else 0)) } else { 0 }
    if work.apply(:save_part(Part { ..part, kept })) { close() }
  }

  <form on.submit={save()}>
    <header>
      <h2>
        if original is none { "New part" } else { "Edit part" }
      </h2>
      <div class="preview">
        if @entries.shape() is some(shape) { <PartFigure shape={shape}/> }
      </div>
      <div class="segmented" role="group" aria-label="Kind of part">
        for family in Family.all {
          <button
            type="button"
            aria-pressed={@entries.family == family}
            on.click={@entries.family = family}
          >
            {family.label}
          </button>
        }
      </div>
    </header>
    match @entries.family {
      :panel => <PanelFields entries={edit @entries}/>
      :fastener => <FastenerFields entries={edit @entries}/>
      :fitting => <FittingFields entries={edit @entries}/>
    }
    <div class="fields">
      <label>"Name" <input placeholder={@entries.usual_name()} value={edit @name}/></label>
      <label>"Packed in the box" <input required inputmode="numeric" value={edit @packed}/></label>
    </div>
    if @spares > 0 and @entries.family != :panel {
      <label><input type="checkbox" checked={edit @keeps_spares}/>"Keep {@spares} as spares"</label>
    }
    <footer>
      if original is some(part) {
        <button type="button" class="ghost danger" on.click={delete(part)}>"Delete part"</button>
      }
      <button type="button" on.click={close()}>"Cancel"</button>
      <button class="primary">"Save part"</button>
    </footer>
  </form>
}

// Tells the writer if the form no longer shows the part that's in the box.
fn may_change(opened: Part) -> Bool {
  claim result == old work.written.parts.has(opened)

  if work.written.parts.has(opened) { return true }
  toasts.show("Not changed. Another tab has changed this part, so open it again.", duration: 8s)
  false
}

fn delete(part: Part) {
  if not may_change(part) { return }
  was_used = work.printed.entry(part.id) is not none
  label = part.label(work.written.parts)
  if work.apply(:remove_part(part.id)) and was_used {
    toasts.show("{label} was also taken out of the steps that used it.")
  }

  close()
}

view PanelFields(edit entries: Entries) {
  <label>
    "Where it goes"
    <select value={edit @entries.place}>
      for place in Place.all { <option value={place.name}>{place.label}</option> }
    </select>
  </label>
  <div class="fields">
    <label>
      "{@entries.place.length_label} (mm)"
      <input required inputmode="numeric" value={edit @entries.length}/>
    </label>
    <label>
      "{@entries.place.width_label} (mm)"
      <input required inputmode="numeric" value={edit @entries.width}/>
    </label>
    <label>
      "Thickness (mm)" <input required inputmode="numeric" value={edit @entries.thickness}/>
    </label>
  </div>
}

view FastenerFields(edit entries: Entries) {
  <label>
    "Type"
    <select value={edit @entries.kind}>
      for kind in FastenerKind.all { <option value={kind.name}>{kind.label}</option> }
    </select>
  </label>
  <div class="fields">
    <label>
      "Diameter (mm)" <input required inputmode="decimal" value={edit @entries.diameter}/>
    </label>
    <label>"Length (mm)" <input required inputmode="numeric" value={edit @entries.shank}/></label>
  </div>
}

view FittingFields(edit entries: Entries) {
  <label>
    "Type"
    <select value={edit @entries.fitting}>
      for fitting in Fitting.all { <option value={fitting.name}>{fitting.label}</option> }
    </select>
  </label>
}
