// Everything that can go on a page or into a step.
import icons { Icon }
import widgets/tabs
import ./part_form
import ./carrying { Load }
import ../paper/diagrams { Assembled }
import ../paper/figures { PartFigure, ToolFigure }
import ../rules/bench { on_bench }
import ../rules/parts { Part }
import ../rules/sheet { Block }
import ../rules/steps { Tool, last_to_handle }
import ./commands { Cargo, Template }
import ./work

table Shelf | label: Str {
  parts     | "Parts"
  built     | "Built"
  tools     | "Tools"
}

pub view Tray() {
  var shelf = Shelf.parts

  <aside class="tray" aria-label="Tray">
    <div class="blocks">
      <p class="tray-hint">"Drag a block onto a page"</p>
      <div class="tiles">
        for template in Template.all { <BlockTile template={template}/> }
      </div>
    </div>
    <tabs.Tabs
      id="shelves"
      aria-label="Things to use"
      items={Shelf.all}
      selected={@shelf}
      on.select={@shelf = value}
    >
      view label(tab) { {tab.label} }
    </tabs.Tabs>
    <tabs.Panel id="shelves" class="shelf">
      if work.selected is some(block) {
        <p class="tray-hint">"Drag into a step, or click to add to step {block.number}"</p>
      }
      <div class="tiles">
        match @shelf {
          :parts => <PartTiles/>
          :built => <BuiltTiles/>
          :tools => for tool in Tool.all {
            <Tile cargo={:tool(tool)} name={tool.label}><ToolFigure tool={tool}/></Tile>
          }
        }
      </div>
    </tabs.Panel>
  </aside>
}

view Tile(cargo: Cargo, name: Str, children: view()) {
  <button
    class="plain tile"
    aria-label="Add {name}"
    on.click={commands.add_at_selection(cargo)}
    on.pointerdown={carrying.press(Load { cargo, name }, event.handle)}
    on.touchmove={if carrying.is_dragging { event.prevent_default() }}
  >
    <span class="name">{name}</span>
    children()
  </button>
}

view BlockTile(template: Template) {
  <Tile cargo={:block(template)} name={template.label}>
    match template {
      :step => <Icon name={icons.square_plus}/>
      :repeated => <Icon name={icons.repeat}/>
      :warning => <Icon name={icons.triangle_alert}/>
    }
  </Tile>
}

view PartTiles() {
  <button class="new-part" on.click={part_form.open_new()}>
    <Icon name={icons.plus}/>"New part"
  </button>
  if work.written.parts.is_empty() {
    <p class="muted">"The box is empty. List its panels, screws and fittings here."</p>
  }
  for part in work.written.parts {
    <div class="part-tile">
      <PartTile part={part}/>
      <button
        class="plain edit-part"
        aria-label="Edit {part.label(work.written.parts)}"
        data-tip="Edit"
        on.click={part_form.open(part.id)}
      >
        <Icon name={icons.pencil}/>
      </button>
    </div>
  }
}

view PartTile(part: Part) {
  live tally = work.printed.tally(part)
  live left = @tally.left_over()

  <Tile cargo={:item(:part(part.id))} name={part.label(work.written.parts)}>
    <PartFigure shape={part.shape}/>
    if work.printed.entry(part.id) is some(entry) { <b class="letter">{entry.letter}</b> }
    if @left > 0 {
      <small class="left-over">"{@left} left"</small>
    } else if @left < 0 {
      <small class="short">"{-@left} short"</small>
    } else if @tally.spares == 0 {
      <small>"none left"</small>
    }
    if @tally.spares > 0 { <small class="spares">"{@tally.spares} spare"</small> }
  </Tile>
}

view BuiltTiles() {
  live builders = work.printed.blocks().filter(block => block.step.builds())

  if @builders.is_empty() {
    <p class="muted">
      "Once a step uses some parts, what it builds appears here, for later steps to use."
    </p>
  }
  for block in @builders key block.step.id { <BuiltTile block={block}/> }
}

view BuiltTile(block: Block) {
  live steps = work.written.steps()
  live left = on_bench(@steps, block.step.id, @steps)

  <Tile cargo={:item(:built(block.step.id))} name={block.name}>
    if work.units.get(last_to_handle(@steps, block.step.id)) is some(unit) {
      <Assembled unit={unit}/>
    }
    <b class="from-step">{block.number}</b>
    if @left > 0 {
      <small class="left-over">"{@left} left"</small>
    } else {
      <small>"used up"</small>
    }
  </Tile>
}
