import ./draft { Page }
import ./helpers { built, knob, nails, part, step }

// The ids aren't the steps' numbers, and the parts all have one name.
fn muddle() -> Manual {
  drawers = Step { ..step(7, [part(1, 2), part(2, 1)], repeat: 4), makes: " Drawer " }
  Manual.of(Draft {
    title: "Muddle",
    parts: [
      knob(1, packed: 9),
      knob(2, packed: 3),
      knob(3, packed: 2),
      knob(4, packed: 2),
      knob(5, packed: 0),
    ],
    pages: [
      Page { id: 1, steps: [step(9, []), drawers] },
      Page { id: 2, steps: [step(1, [built(7, 1)]), step(3, [built(7, 1)]), step(2, [])] },
    ],
  })
}

const omissions = [
  Omission { step: 7, name: "Door", count: 2, first_in: 7, is_fitted_here: true },
  Omission { step: 1, name: "Door", count: 1, first_in: 7, is_fitted_here: false },
  Omission { step: 3, name: "Drawer", count: 1, first_in: 3, is_fitted_here: true },
]

test "several loose ends of each kind are all named, once each" {
  expect report(muddle(), omissions).map(found => found.text) == [
    "Unattached: 2 × Drawer, from step 2.",
    "Unattached: 1 × Assembly 3, from step 3.",
    "Left over: 1 × Knob. The box has 9, and the steps use 8.",
    "Short: 1 × Knob. The box has 3, and the steps use 4.",
    "Left over: 2 × Knob. No step uses it.",
    "Left over: 2 × Knob. No step uses it.",
    "Step 1 is blank.",
    "Step 5 is blank.",
    "Not drawn: 2 × Door, in step 2.",
    "Not drawn: 1 × Drawer, in step 4.",
  ]
}

expect report(Manual.blank(), []) == [Finding { text: "There are no steps yet.", remedies: [] }]

test "a part's remedy mends its own loose end, and no other" {
  var expected = report(muddle(), omissions)
  mended = match expected.remove(each(2..6)).remedies.first() {
    some(:repack(repacked)) => muddle().after(:save_part(repacked))
    some(:remove(spare)) => muddle().after(:remove_part(spare.id))
    else => panic("these are all about parts")
  }

  expect report(mended, omissions) == expected
}

fn words_for(manual: Manual) -> List<Text> { report(manual, []).map(found => found.text) }

test "spares aren't left over, and hide nothing that is, or that's short" {
  expect [18, 19, 20].all(packed => words_for(Manual.of(nails(packed: packed, kept: 2))) == [])
  expect words_for(Manual.of(nails(packed: 21, kept: 2)))
    == ["Left over: 1 × Nail 1.5 × 20. The box has 21, including 2 spare, and the steps use 18."]
  expect words_for(Manual.of(nails(packed: 17, kept: 2)))
    == ["Short: 1 × Nail 1.5 × 20. The box has 17, and the steps use 18."]
  expect words_for(Manual.of(nails(kept: 2)).after(:in_step(3, :take_out(:part(13)))))
    == ["Left over: 20 × Nail 1.5 × 20. No step uses it."]
}

test "repacking keeps just the spares that the part has" {
  (packed, mended) = each((23, nails(packed: 20, kept: 2)), (17, nails(packed: 18, kept: 0)))
  manual = Manual.of(nails(packed: packed, kept: 2))
  [:repack(repacked), ..] = report(manual, [])[0].remedies else panic("the nails are miscounted")
  expect manual.after(:save_part(repacked)).draft == mended
}

test "what's left over besides the spares is added to them" {
  manual = Manual.of(nails(packed: 23, kept: 2))
  [_, :keep_spares(kept)] = report(manual, [])[0].remedies else panic("nails may be spares")
  expect manual.after(:save_part(kept)).draft == nails(packed: 23, kept: 5)
}
