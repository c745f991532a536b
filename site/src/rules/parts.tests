import ./helpers { knob }

fn side(id: Int, name: Str, length: PanelSize) -> Part {
  Part {
    id,
    name,
    shape: :panel(Panel { place: :side, length, width: 400, thickness: 18 }),
    packed: 0,
  }
}

test "only another panel with its name gives a panel its size, and a fitting never has one" {
  box = [side(1, "Side", 720), side(2, "Knob", 300), knob(3), knob(4), side(5, "Side", 140)]
  expect box.map(part => part.label(box))
    == ["Side 720 × 400", "Knob", "Knob", "Knob", "Side 140 × 400"]
}

test "the steps come before the spares, and a part that they don't use has none" {
  used = [0, 1, 17, 18, 19, 20, 21]
  expect used.map(count => knob(1, packed: 20, kept: 2).spares(count)) == [0, 2, 2, 2, 1, 0, 0]
}

expect Part { ..side(1, "Side", 720), packed: 3, kept: 1 }.spares(2) == 0
