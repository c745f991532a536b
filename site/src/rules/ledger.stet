// What's packed set against what's used, and the list for whoever fills the hardware bag.
import csv
import fields
import ./parts { Part }
import ./sheet { Sheet }

// A part that no step uses has no letter. `line` is its place in the inventory, which sorts AA
// after Z.
pub data Account {
  id: Int,
  line: Int?,
  letter: Text,
  name: Text,
  size: Text,
  steps: Text,
  packed: Int,
  used: Int,
  spare: Int,
}

pub Account is fields.Fields

pub fn Account.of(part: Part, printed: Sheet) -> Account {
  used = printed.entry(part.id)?.count else 0
  users = printed.blocks().filter(block => block.step.parts().has(part.id))
  Account {
    id: part.id,
    line: printed.inventory.find_where(entry => entry.part.id == part.id),
    letter: printed.entry(part.id)?.letter else "",
    name: part.name,
    size: part.size(),
    steps: users.map(block => "{block.number}").join(", "),
    packed: part.packed,
    used,
    spare: part.packed - used,
  }
}

pub fn hardware_bag_csv(printed: Sheet) -> Text {
  var writer = csv.Writer.for_people(',')
  writer.write_row(["Letter", "Part", "Size (mm)", "Count"])
  for entry in printed.hardware_bag() {
    writer.write_row([entry.letter, entry.part.name, entry.part.size(), "{entry.count}"])
  }

  // Without this mark, Excel garbles the × in a size.
  "\u{feff}{writer.take_text()}"
}
