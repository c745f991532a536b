import icons { Icon }
import ./printing
import ./work

pub view Toolbar() {
  <header class="toolbar">
    <h1><Icon name={icons.package_open}/><span>"Flatpack"</span></h1>
    <input
      class="product-name"
      aria-label="Product name"
      placeholder="Name the product"
      value={work.written.title}
      on.input={work.apply(:retitle(value))}
    />
    <button
      class="ghost icon"
      aria-label="Undo"
      data-tip="Undo"
      disabled={not work.can_undo}
      on.click={work.step_back()}
    >
      <Icon name={icons.undo_2}/>
    </button>
    <button
      class="ghost icon"
      aria-label="Redo"
      data-tip="Redo"
      disabled={not work.can_redo}
      on.click={work.step_forward()}
    >
      <Icon name={icons.redo_2}/>
    </button>
    <button class="primary" on.click={printing.print_sheet()}>
      <Icon name={icons.printer}/>"Print"
    </button>
  </header>
}
