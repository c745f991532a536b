import ./helpers { knob }

fn side(id: Int, name: Str, length: PanelSize) -> Part {
  Part {
    id,
    name,
    shape: :panel(Panel { place: :side, length, width: 400, thickness: 18 }),
    packed: 0,
  }
}

test "only another panel with its name gives a panel its size, and a fitting never has one" {
  box = [side(1, "Side", 720), side(2, "Knob", 300), knob(3), knob(4), side(5, "Side", 140)]
  expect box.map(part => part.label(box))
    == ["Side 720 × 400", "Knob", "Knob", "Knob", "Side 140 × 400"]
}
