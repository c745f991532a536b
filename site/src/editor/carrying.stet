// Dragging from the tray onto the pages. Nothing changes until the drop.
import browser
import page
import extra/sortable/dragging
import ../paper/pages { page_number }
import ../rules/draft { Slot }
import ./commands { Cargo }
import ./work

pub data Load { cargo: Cargo, name: Text }
pub type Target = step(Int) | slot(Slot)

live drag = dragging.drag<Load>(
  on.lift: lift(value),
  on.follow: aim(),
  on.drop: put_down(),
  on.cancel: let_go(),
)

var held: Load? = none
pub var target: Target? = none
pub live is_dragging = @held is not none

// Why a drop here would be refused, so that the writer knows before she lets go.
pub live objection = if @held is some(load)
    and @target is some(:step(id))
    and load.cargo.change_to(id) is some(change) {
  work.objection_to(change)
} else {
  none
}

pub fn press(load: Load, handle: EventHandle) { @drag.begin(load, handle) }

fn desk() -> HTMLElement? { (try document.get_element_by_id("desk")).as<HTMLElement>() }

fn lift(load: Load) {
  @held = load
  if desk() is some(element) { @drag.capture_in(element) }
}

fn aim() {
  load = @held else return
  @target = if load.cargo is :block(_) { slot_under_pointer() } else { step_under_pointer() }
}

fn is_over(selector: Str) -> Bool {
  box = page.rect(selector) else return false
  0.0 <= @drag.pointer.x - box.x <= box.width and 0.0 <= @drag.pointer.y - box.y <= box.height
}

fn step_under_pointer() -> Target? {
  prefix = if is_over("#desk") {
    "#step"
  } else if is_over("#outline") {
    "#stop"
  } else {
    return none
  }

  block = try work.printed.blocks().first_where(it => is_over("{prefix}-{it.number}"))
  :step(block.step.id)
}

fn slot_under_pointer() -> Target? {
  if not is_over("#desk") { return none }
  for at, blocks in work.printed.pages {
    if is_over("#leaf-{at}") {
      return :slot(Slot {
        page: at,
        index: blocks.count(block => is_below_middle("#step-{block.number}")),
      })
    }
  }

  if is_over("#new-page") { :slot(Slot { page: work.printed.pages.size, index: 0 }) } else { none }
}

fn is_below_middle(selector: Str) -> Bool {
  page.rect(selector) is some(box) and @drag.pointer.y > box.y + box.height / 2.0
}

fn put_down() {
  if @held is some(load) {
    match @target {
      some(:step(id)) => commands.add_to_step(load.cargo, id)
      some(:slot(slot)) => if load.cargo is :block(template) { commands.add_step(template, slot) }
      none => {}
    }
  }

  let_go()
}

pub fn let_go() {
  @drag.stop()
  @held = none
  @target = none
}

task scroll_at_edges {
  run while @is_dragging

  var last_frame = await Window.next_frame()
  loop {
    now = await Window.next_frame()
    if is_over("#desk") and desk() is some(element) {
      @drag.scroll_near_edges(element, now - last_frame)
    }

    last_frame = now
    aim()
  }
}

// The label that follows the pointer.
pub view Carried() {
  if @held is some(load) {
    <div
      class="carried"
      class.refused={@objection is not none}
      style.left="{@drag.pointer.x}px"
      style.top="{@drag.pointer.y}px"
    >
      <b>{load.name}</b>
      <small>
        match @target {
          some(:step(_)) => if @objection is some(reason) { "{reason}" } else { "Add to this step" }
          some(:slot(slot)) => "Put on page {page_number(slot.page)}"
          none => if load.cargo is :block(_) { "Drop on a page of steps" } else { "Drop on a step" }
        }
      </small>
    </div>
  }
}
