// The pages, laid out to be worked on.
import icons { Icon }
import extra/sortable
import ./carrying
import ../paper/pages { InventoryPage, Paper, page_number, page_total }
import ../paper/step_block { StepBlock }
import ../rules/draft { Slot }
import ../rules/sheet { Block }
import ./commands
import ./printing
import ./work

fn move_step(move: sortable.Move<Int>) {
  work.select(move.id)
  work.apply(:move_step(move.id, Slot { page: move.to.list, index: move.to.index }))
}

fn is_receiving(at: Int) -> Bool { carrying.target is some(:slot(slot)) and slot.page == at }

pub view Desk() {
  <main class="desk" id="desk">
    <div class="papers">
      <InventoryPage title={work.title} sheet={work.printed} units={work.ticked_units}/>
      // A board has no call to put back a step that's been lifted, but a new one holds nothing.
      <StepPages key={printing.requests}/>
      <button
        id="new-page"
        class.receiving={is_receiving(work.written.pages.size)}
        class="ghost"
        on.click={work.apply(:add_page)}
      >
        <Icon name={icons.file_plus}/>"Add a page"
      </button>
    </div>
  </main>
}

view StepPages() {
  live board = sortable.board(
    work.printed.pages,
    block => block.step.id,
    block => "step {block.number}",
    on.move: move_step(value),
  )

  for at, leaf in work.written.pages {
    <Paper
      title={work.title}
      number={page_number(at)}
      total={page_total(work.printed)}
      id="leaf-{at}"
      class.receiving={is_receiving(at)}
    >
      <sortable.Column
        board={@board}
        index={at}
        label="Steps on page {page_number(at)}"
        by_handle_only
        class="steps"
      >
        view row(block) { <Selectable block={block}/> }
      </sortable.Column>
      if leaf.steps.is_empty() { <EmptyPage at={at} id={leaf.id}/> }
    </Paper>
  }
}

// The keyboard selects a step from the outline instead.
view Selectable(block: Block) {
  live is_selected = work.selected?.step.id == block.step.id
  live is_target = carrying.target == :step(block.step.id)
  live omission_note = work.omission_notes.get(block.step.id)?.join(" ") else ""
  live slot = work.written.slot_of(block.step.id)

  <div
    class="selectable"
    role="presentation"
    class.selected={@is_selected}
    class.accepting={@is_target and carrying.objection is none}
    class.refusing={@is_target and carrying.objection is not none}
    class.gap-above={@slot is some(own) and carrying.target == :slot(own)}
    class.gap-below={
      @slot is some(own) and carrying.target == :slot(Slot { ..own, index: own.index + 1 })
    }
    on.click={work.select(block.step.id)}
  >
    <StepBlock block={block} units={work.ticked_units} omission_note={@omission_note}/>
    // A working step has its picture where this would go.
    if block.step.is_blank() and block.step.works_on is none {
      <p class="hint">"Drag in parts, tools or something built earlier."</p>
    }
  </div>
}

view EmptyPage(at: Size, id: Int) {
  <div class="empty-page">
    <p>"This page is empty. Drop a step block on it."</p>
    <div class="row">
      <button
        aria-label="Add a step to page {page_number(at)}"
        on.click={commands.add_step(:step, Slot { page: at, index: 0 })}
      >
        "Add a step"
      </button>
      <button
        class="ghost"
        aria-label="Remove page {page_number(at)}"
        on.click={work.apply(:remove_empty_page(id))}
      >
        "Remove page"
      </button>
    </div>
  </div>
}
