// The pages, laid out to be worked on.
import ../paper/pages { InventoryPage, Paper }
import ../paper/step_block { StepBlock }
import ../rules/sheet { Block }
import ./work

pub view Desk() {
  <main class="desk">
    <div class="papers">
      <InventoryPage title={work.title} sheet={work.printed} units={work.models}/>
      for at, blocks in work.printed.pages key at {
        <Paper title={work.title} number={at + 2} total={work.printed.pages.size + 1}>
          for block in blocks key block.step.id { <Selectable block={block}/> }
        </Paper>
      }
    </div>
  </main>
}

view Selectable(block: Block) {
  live is_selected = work.selected?.step.id == block.step.id

  <div class="selectable" class.selected={@is_selected} on.click={work.select(block.step.id)}>
    <button class="sr-only" aria-pressed={@is_selected} on.click={work.select(block.step.id)}>
      "Select step {block.number}"
    </button>
    <StepBlock block={block} units={work.models}/>
  </div>
}
