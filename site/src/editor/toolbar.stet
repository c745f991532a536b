import icons { Icon }
import ./file_menu { FileButtons }
import ./parts_list { PartsList }
import ./printing
import ./work

pub view Toolbar() {
  var shows_parts = false

  <header class="toolbar">
    <h1><Icon name={icons.package_open}/><span>"Flatpack"</span></h1>
    <input
      class="product-name"
      aria-label="Product name"
      placeholder="Name the product"
      value={work.written.title}
      on.input={work.apply(:retitle(value))}
    />
    <button
      class="ghost icon"
      aria-label="Undo"
      data-tip="Undo"
      disabled={not work.can_undo}
      on.click={work.undo_or_redo(:undo)}
    >
      <Icon name={icons.undo_2}/>
    </button>
    <button
      class="ghost icon"
      aria-label="Redo"
      data-tip="Redo"
      disabled={not work.can_redo}
      on.click={work.undo_or_redo(:redo)}
    >
      <Icon name={icons.redo_2}/>
    </button>
    <FileButtons/>
    <button class="ghost" aria-label="Parts list" on.click={@shows_parts = true}>
      <Icon name={icons.clipboard_list}/><span class="wide-only">"Parts list"</span>
    </button>
    <button class="primary" on.click={printing.print_sheet()}>
      <Icon name={icons.printer}/>"Print"
    </button>
  </header>
  if @shows_parts { <PartsList on.close={@shows_parts = false}/> }
}
