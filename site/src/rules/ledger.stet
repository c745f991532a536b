// What's packed set against what's used, and the list for whoever fills the hardware bag.
import csv
import fields
import ./parts { Part }
import ./sheet { Sheet }

// A part that no step uses has no letter. `line` is its place in the inventory, which sorts AA
// after Z.
pub data Account {
  id: Int,
  line: Int?,
  letter: Text,
  name: Text,
  size: Text,
  steps: Text,
  packed: Int,
  used: Int,
  spares: Int,
  left_over: Int,
}

pub Account is fields.Fields

pub fn Account.of(part: Part, printed: Sheet) -> Account {
  claim result.id == part.id
    and result.packed == part.packed
    and result.left_over == part.packed - result.used - result.spares
  claim if result.line is some(at) {
    printed.inventory.get(at) is some(entry)
      and entry.part.id == part.id
      and entry.letter == result.letter
      and entry.count == result.used
      and entry.spares == result.spares
  } else {
    result.used == 0
      and result.spares == 0
      and every entry in printed.inventory { entry.part.id != part.id }
  }

  tally = printed.tally(part)
  users = printed.blocks().filter(block => block.step.parts().has(part.id))
  Account {
    id: part.id,
    line: printed.inventory.find_where(entry => entry.part.id == part.id),
    letter: printed.entry(part.id)?.letter else "",
    name: part.name,
    size: part.size(),
    steps: users.map(block => "{block.number}").join(", "),
    packed: tally.packed,
    used: tally.used,
    spares: tally.spares,
    left_over: tally.left_over(),
  }
}

pub fn hardware_bag_csv(printed: Sheet) -> Text {
  // Below the heading, there's one row for each of the bag's lines, in order.
  spec bag = printed.hardware_bag()
  claim if succeeds { csv.Writer.write_row.calls.size == 1 + bag.size }
  claim before csv.Writer.write_row(_, cells) {
    done = csv.Writer.write_row.calls.size
    done == 0
      or (bag.get(done - 1) is some(entry)
        and cells == [
          entry.letter,
          entry.part.name,
          entry.part.size(),
          "{entry.count}",
          "{entry.spares}",
          "{entry.count + entry.spares}",
          entry.part.type_label(),
        ])
  }

  var writer = csv.Writer.for_people(',')
  writer.write_row(["Letter", "Part", "Size (mm)", "Count", "Spare", "To pack", "Type"])
  for entry in printed.hardware_bag() {
    writer.write_row([
      entry.letter,
      entry.part.name,
      entry.part.size(),
      "{entry.count}",
      "{entry.spares}",
      "{entry.count + entry.spares}",
      entry.part.type_label(),
    ])
  }

  // Without this mark, Excel garbles the × in a size.
  "\u{feff}{writer.take_text()}"
}
