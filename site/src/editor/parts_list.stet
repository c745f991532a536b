// Every part in one table.
import browser
import icons { Icon }
import extra/data_table
import widgets/dialog
import ../rules/ledger { Account, hardware_bag_csv }
import ./part_form
import ./printing
import ./work

pub view PartsList(on.close) {
  live accounts = work.written.parts.map(part => Account.of(part, work.printed))
  live columns = [
    data_table.column("name", "Part", width: 160),
    data_table.column("line", "Letter", width: 88),
    data_table.column("size", "Size (mm)", sortable: false, width: 156),
    data_table.column("steps", "In steps", sortable: false, width: 104, cell_class: "wrap"),
    data_table.column("packed", "Packed", width: 92),
    data_table.column("used", "Used", width: 80),
    data_table.column("spares", "Spare", width: 84),
    data_table.column("left_over", "Left over", width: 104),
  ]
  live table = data_table.table(
    @accounts,
    account => "{account.id}",
    @columns,
    default_sort: "line",
    is_paged: false,
  )

  <dialog.Dialog
    aria-label="Parts list"
    class="parts-list"
    on.close={on.close()}
    on.keydown={printing.hear_key(event)}
  >
    <h2>"Parts list"</h2>
    <data_table.Table
      table={@table}
      label="Parts"
      empty="The box is empty."
      cards={false}
      style.max-height="62vh"
    >
      view cell(account, field) {
        match field {
          "name" => <button class="link" on.click={part_form.open(account.id)}>
            {account.name}
          </button>
          "line" => if not account.letter.is_empty() { <b class="letter">{account.letter}</b> }
          "left_over" if account.left_over > 0 => <span class="badge warning">
            {account.left_over}
          </span>
          "left_over" if account.left_over < 0 => <span class="badge danger">
            "{-account.left_over} short"
          </span>
          else => "{@table.cell_text(account, field)}"
        }
      }
    </data_table.Table>
    <footer class="row">
      <button on.click={Files.download(File([hardware_bag_csv(work.printed)], "hardware-bag.csv"))}>
        <Icon name={icons.download}/>"Hardware bag list (CSV)"
      </button>
      <button class="end" autofocus on.click={on.close()}>"Close"</button>
    </footer>
  </dialog.Dialog>
}
