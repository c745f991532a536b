// A strip of every step, to jump to one or to drop something on one that's out of sight.
import icons { Icon }
import ../paper/diagrams { Assembled }
import ../rules/sheet { Block }
import ./carrying
import ./commands
import ./work

pub view Outline() {
  <nav id="outline" aria-label="Steps">
    <button class="ghost" on.click={Window.scroll_to("inventory")}>
      <Icon name={icons.package}/>"Inventory"
    </button>
    for block in work.printed.blocks() key block.step.id { <Stop block={block}/> }
  </nav>
}

view Stop(block: Block) {
  <button
    class="ghost"
    id="stop-{block.number}"
    class.receiving={carrying.target == :step(block.step.id)}
    aria-label="Go to step {block.number}"
    aria-pressed={work.selected?.step.id == block.step.id}
    on.click={commands.go_to_step(block.step.id)}
  >
    <b>{block.number}</b>
    if work.ticked_units.get(block.step.id) is some(unit) { <Assembled unit={unit}/> }
  </button>
}
