// A step as it's printed.
import icons { Icon }
import ../drawing/units { Unit }
import ./diagrams { Assembled, Exploded }
import ../rules/comparisons { Comparison }
import ../rules/sheet { Block, Piece }
import ./figures { PartFigure, RealSize, ToolFigure }

// `units` has none for a step whose picture is left out.
// `omission_note` tells the writer what there's no room to draw, and shows only on the screen.
pub view StepBlock(block: Block, units: Map<Int, Unit>, omission_note: Str) {
  live has_subject = block.step.subject() is not none

  <div class="step" id="step-{block.number}">
    <div class="step-head">
      <h3 aria-label="Step {block.number}">{block.number}</h3>
      <p class="step-text">{block.step.text}</p>
      if block.rounds > 1 {
        <p class="repeat"><Icon name={icons.repeat}/>"{block.rounds}×"</p>
      }
    </div>
    <div class="step-body">
      <div class="step-notes">
        if @has_subject or not block.step.tools.is_empty() {
          <Callout block={block} units={units}/>
        }
        if not block.comparison.notes.is_empty() { <Lookalikes comparison={block.comparison}/> }
      </div>
      if @has_subject {
        <div class="diagram">
          if units.get(block.step.id) is some(unit) {
            <Exploded unit={unit} block={block}/>
          } else {
            <div class="easel left-out"></div>
          }
          if not omission_note.is_empty() { <p class="undrawn">{omission_note}</p> }
          if block.finishes or block.step.builds() {
            <p class="makes">
              if block.finishes { "Finished: " } else { "Makes {block.rounds} × " }
              <b>{block.name}</b>
            </p>
          }
        </div>
      }
    </div>
    if not block.step.caution.is_blank() {
      <p class="caution"><Icon name={icons.triangle_alert}/>{block.step.caution}</p>
    }
  </div>
}

view Callout(block: Block, units: Map<Int, Unit>) {
  <div class="callout">
    if block.worked_on is some(thing) {
      <WorkedOn thing={thing} times={block.step.repeat} units={units}/>
    } else if block.rounds > 1 {
      <h4>"For each of the {block.rounds}"</h4>
    }
    <ul>
      for piece in block.pieces {
        <li>
          <b class="from-step">{piece.number}</b>
          if units.get(piece.as_of) is some(unit) { <Assembled unit={unit}/> }
          <span class="what">{piece.name}</span>
          <b class="count">"{piece.count}×"</b>
        </li>
      }
      for line in block.parts {
        <li>
          <b class="letter">{line.letter}</b>
          <PartFigure shape={line.part.shape}/>
          <span class="what">{line.label}</span>
          <b class="count">"{line.count}×"</b>
        </li>
      }
    </ul>
    if not block.step.tools.is_empty() {
      <div class="step-tools">
        for tool in block.step.tools {
          <span class="tool"><ToolFigure tool={tool}/><small>{tool.label}</small></span>
        }
      </div>
    }
  </div>
}

view WorkedOn(thing: Piece, times: Int, units: Map<Int, Unit>) {
  <div class="worked-on">
    <b class="from-step">{thing.number}</b>
    if units.get(thing.as_of) is some(unit) { <Assembled unit={unit}/> }
    <b class="what">
      if thing.count > 1 {
        "On each of the {thing.count} × {thing.name}"
      } else {
        "On {thing.name}"
      }
      if times > 1 { ", {times} times" }
    </b>
  </div>
}

view Lookalikes(comparison: Comparison) {
  <div class="lookalikes">
    <h4>"Check the screw · actual size"</h4>
    for screw in comparison.screws {
      <div class="screw" class.unwanted={not screw.is_wanted}>
        <b class="letter">{screw.letter}</b>
        <RealSize fastener={screw.fastener}/>
        <b class="verdict">
          if screw.is_wanted { "✓" } else { "✗" }
        </b>
      </div>
    }
    for note in comparison.notes { <p>{note}</p> }
  </div>
}
