// The pages, laid out to be worked on.
import icons { Icon }
import extra/sortable
import ../paper/pages { InventoryPage, Paper }
import ../paper/step_block { StepBlock }
import ../rules/draft { Slot }
import ../rules/sheet { Block }
import ./commands
import ./work

fn move_step(move: sortable.Move<Int>) {
  work.select(move.id)
  work.apply(:move_step(move.id, Slot { page: move.to.list, index: move.to.index }))
}

pub view Desk() {
  live board = sortable.board(
    work.printed.pages,
    block => block.step.id,
    block => "step {block.number}",
    on.move: move_step(value),
  )

  <main class="desk">
    <div class="papers">
      <InventoryPage title={work.title} sheet={work.printed} units={work.models}/>
      for at, leaf in work.written.pages {
        <Paper
          title={work.title}
          number={at + 2}
          total={work.written.pages.size + 1}
          id="leaf-{at}"
        >
          <sortable.Column
            board={@board}
            index={at}
            label="Steps on page {at + 2}"
            by_handle_only
            class="steps"
          >
            view row(block) { <Selectable block={block}/> }
          </sortable.Column>
          if leaf.steps.is_empty() { <EmptyPage at={at} id={leaf.id}/> }
        </Paper>
      }
      <button id="new-page" class="ghost" on.click={work.apply(:add_page)}>
        <Icon name={icons.file_plus}/>"Add a page"
      </button>
    </div>
  </main>
}

view Selectable(block: Block) {
  live is_selected = work.selected?.step.id == block.step.id

  <div class="selectable" class.selected={@is_selected} on.click={work.select(block.step.id)}>
    <button class="sr-only" aria-pressed={@is_selected} on.click={work.select(block.step.id)}>
      "Select step {block.number}"
    </button>
    <StepBlock block={block} units={work.models}/>
  </div>
}

view EmptyPage(at: Size, id: Int) {
  <div class="empty-page">
    <p>"This page is empty. Drop a step block on it."</p>
    <div class="row">
      <button
        aria-label="Add a step to page {at + 2}"
        on.click={commands.add_step(:step, Slot { page: at, index: 0 })}
      >
        "Add a step"
      </button>
      <button
        class="ghost"
        aria-label="Remove page {at + 2}"
        on.click={work.apply(:remove_empty_page(id))}
      >
        "Remove page"
      </button>
    </div>
  </div>
}
