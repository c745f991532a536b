import ./drawing/units { units_of }
import ./paper/pages { InventoryPage, Paper }
import ./paper/step_block { StepBlock }
import ./rules/example { cabinet }
import ./rules/manual { Manual }
import ./rules/sheet { Sheet }

const printed = Sheet.of(Manual.of(cabinet) catch _ { panic("the example keeps the rules") })
const built = units_of(cabinet)

view Page() {
  <main class="desk">
    <div class="papers">
      <InventoryPage title={cabinet.title} sheet={printed} units={built}/>
      for at, blocks in printed.pages key at {
        <Paper title={cabinet.title} number={at + 2} total={printed.pages.size + 1}>
          for block in blocks { <StepBlock block={block} units={built}/> }
        </Paper>
      }
    </div>
  </main>
}
