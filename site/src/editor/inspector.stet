// The form for the selected step.
import icons { Icon }
import widgets/toasts
import ./commands
import ../rules/changes { StepChange }
import ../rules/sheet { Block }
import ../rules/steps { Count, Item, Repeat, max_count, max_repeat }
import ../rules/working { choices }
import ./stepper { Stepper }
import ./work

pub view Inspector(block: Block) {
  // Hardware is only drawn on a panel, so a step with none has no picture.
  live has_picture = work.units.get(block.step.id) is some(unit) and not unit.boards.is_empty()

  fn change(made: StepChange) { work.apply(:in_step(block.step.id, made)) }

  fn set_repeat(times: Int) {
    change(
      :repeat(
        Repeat.of(times) else return toasts.show("A step is done from 1 to {max_repeat} times.")
      )
    )
  }

  <section class="inspector" aria-label="Selected step">
    <header>
      <h2>"Step {block.number}"</h2>
      <button
        class="ghost icon small"
        aria-label="Delete step"
        data-tip="Delete step"
        on.click={commands.delete_step(block)}
      >
        <Icon name={icons.trash_2}/>
      </button>
    </header>
    <label>
      "Instruction"
      <textarea
        id="instruction"
        rows="2"
        placeholder="What should the reader do?"
        value={block.step.text}
        on.input={change(:text(value))}
      ></textarea>
    </label>
    <WorksOn block={block}/>
    <div class="makes-fields">
      if block.step.works_on is none {
        <label>
          "Makes"
          <input
            placeholder="Assembly {block.number}"
            value={block.step.makes}
            on.input={change(:makes(value))}
          />
        </label>
      }
      <div class="repeat-field">
        <span aria-hidden="true">"Times to do it"</span>
        <Stepper
          label="Times to do it"
          number={block.step.repeat}
          most={max_repeat}
          on.set={set_repeat(value)}
        />
      </div>
      if block.worked_on is some(thing) and thing.count > 1 {
        <p class="muted">"on each of the {thing.count}"</p>
      }
    </div>
    <Uses block={block}/>
    if not block.step.tools.is_empty() {
      <div class="tool-chips">
        for tool in block.step.tools {
          <button
            class="small"
            aria-label="Take out {tool.label}"
            on.click={change(:remove_tool(tool))}
          >
            {tool.label}<Icon name={icons.x}/>
          </button>
        }
      </div>
    }
    <label>
      "Caution"
      <textarea
        rows="1"
        placeholder="None"
        value={block.step.caution}
        on.input={change(:caution(value))}
      ></textarea>
    </label>
    if @has_picture {
      <label>
        <input
          type="checkbox"
          checked={block.step.shows_picture}
          on.change={change(:shows_picture(checked))}
        />
        "Show the picture"
      </label>
    }
  </section>
}

view WorksOn(block: Block) {
  live offered = choices(work.written.steps(), block.number - 1)
  live names = @offered.map(id => work.written.name_of(id))

  <label>
    "Works on"
    <select
      value={block.step.works_on.map(id => "{id}") else ""}
      on.change={work.apply(:work_on(block.step.id, value.to_int()))}
    >
      <option value="">"Nothing"</option>
      for at, id in @offered key id {
        <option value="{id}">
          {@names[at]}
          if @names.count(name => name == @names[at]) > 1 {
            ", from step {work.written.number_of(id)}"
          }
        </option>
      }
    </select>
  </label>
}

view Uses(block: Block) {
  <div class="uses" tabindex="-1">
    <h3>
      if block.rounds > 1 { "Uses, each time" } else { "Uses" }
    </h3>
    if block.step.uses.is_empty() {
      <p class="muted">
        "Nothing yet. Drag something from the tray onto this step, or click it there."
      </p>
    }
    <ul>
      for piece in block.pieces {
        <UseRow step={block.step.id} item={:built(piece.id)} name={piece.name} count={piece.count}>
          <b class="from-step">{piece.number}</b>
        </UseRow>
      }
      for line in block.parts key line.part.id {
        <UseRow
          step={block.step.id}
          item={:part(line.part.id)}
          name={line.label}
          count={line.count}
        >
          <b class="letter">{line.letter}</b>
        </UseRow>
      }
    </ul>
  </div>
}

view UseRow(step: Int, item: Item, name: Str, count: Int, children: view()) {
  fn set_count(number: Int) {
    valid =
      Count.of(number) else return toasts.show("A step uses from 1 to {max_count} of a thing.")
    work.apply(:in_step(step, :set_count(item, valid)))
  }

  <li>
    children()
    <span class="name">{name}</span>
    <Stepper label="Count of {name}" number={count} most={max_count} on.set={set_count(value)}/>
    <button
      class="ghost icon small"
      aria-label="Take out {name}"
      data-tip="Take out"
      on.click={work.apply(:in_step(step, :take_out(item)))}
    >
      <Icon name={icons.x}/>
    </button>
  </li>
}

// This takes the form's place while there are no steps.
pub view HowToBegin() {
  <section class="inspector">
    <h2>"How to begin"</h2>
    <ol>
      <li>"List what's in the box with " <b>"New part"</b> "."</li>
      <li>"Drop a " <b>"Step"</b> " block on a page, and drag parts into it."</li>
      <li>"What it makes appears under " <b>"Built"</b> ", to drag into a later step."</li>
    </ol>
  </section>
}
