// A sheet of A4, and the inventory that's printed on the first one.
import ../drawing/units { Unit }
import ./diagrams { Assembled }
import ../rules/sheet { Entry, Sheet, total_spares }
import ./figures { PartFigure, RealSize, ToolFigure }

// The inventory is page 1, and the writer's pages of steps follow it.
const inventory_page = 1

// The number of the page of steps in this position, which counts from 0.
pub fn page_number(at: Int) -> Int { inventory_page + 1 + at }

pub fn page_total(sheet: Sheet) -> Int { inventory_page + sheet.pages.size }

pub view Paper(title: Str, number: Int, total: Int, children: view(), ...section) {
  <section class="paper" aria-label="Page {number}" ...>
    children()
    <footer class="paper-foot">
      <span>{title}</span><span class="folio">"{number} / {total}"</span>
    </footer>
    <div class="too-full"></div>
  </section>
}

pub view InventoryPage(title: Str, sheet: Sheet, units: Map<Int, Unit>) {
  <Paper title={title} number={inventory_page} total={page_total(sheet)} id="inventory">
    <div class="cover">
      <div>
        <h4>"Assembly instructions"</h4>
        <h2>{title}</h2>
        <ul class="tools-needed" aria-label="You will need">
          for tool in sheet.tools {
            <li class="tool"><ToolFigure tool={tool}/><small>{tool.label}</small></li>
          }
        </ul>
      </div>
      if sheet.product is some(product) and units.get(product.last_step) is some(unit) {
        <div class="easel"><Assembled unit={unit}/></div>
      }
    </div>
    if sheet.inventory.is_empty() {
      <p class="hint">"The inventory fills itself in as you put parts into steps."</p>
    }
    <Contents heading="Panels" entries={sheet.panels()} class="panels"/>
    <Contents heading="Hardware bag" entries={sheet.hardware_bag()} class="bag"/>
    if sheet.inventory.any(entry => entry.part.shape is :fastener(_)) {
      <div class="bag-notes">
        <div>
          if not sheet.comparison.notes.is_empty() { <h4>"Don't mix these up"</h4> }
          for note in sheet.comparison.notes { <p class="note">{note}</p> }
        </div>
        <div class="ruler"><small>"Actual size if this bar is 50 mm"</small></div>
      </div>
    }
  </Paper>
}

view Contents(heading: Str, entries: [Entry], ...div) {
  live spares = total_spares(entries)

  if not entries.is_empty() {
    <div class="contents" ...>
      <h3>
        {heading} " "
        <small>
          {entries.sum(entry => entry.count).with_noun("piece", "pieces")}
          if @spares > 0 { ", +{@spares} spare" }
        </small>
      </h3>
      <ul>
        for entry in entries {
          <li>
            <div class="specimen">
              if entry.part.shape is :fastener(fastener) {
                <RealSize fastener={fastener}/>
              } else {
                <PartFigure shape={entry.part.shape}/>
              }
            </div>
            <div class="tally">
              <b class="letter">{entry.letter}</b><b class="count">"{entry.count}×"</b>
              if entry.spares > 0 { <small class="spares">"+{entry.spares} spare"</small> }
            </div>
            <div class="what">{entry.part.name} " " <small>{entry.part.size()}</small></div>
          </li>
        }
      </ul>
    </div>
  }
}
