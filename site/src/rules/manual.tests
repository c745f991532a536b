import ./draft { Slot }
import ./example { cabinet }
import ./helpers { built, cupboard, knob, part, shelving, step, working }

// Step 1 makes four drawer boxes, step 2 finishes them, and step 3 fits them all.
fn chest() -> Manual {
  boxes = steps.Step { ..step(1, [part(1, 2)], repeat: 4), makes: "Box" }
  drawers = steps.Step { ..step(2, [built(1, 1)], repeat: 4), makes: "Drawer" }
  pages = [
    Page { id: 1, steps: [boxes, drawers] },
    Page { id: 2, steps: [step(3, [part(1, 999), built(2, 4)]), step(4, [])] },
  ]
  Manual.of(Draft { title: "Chest", parts: [knob(1)], pages })
}

fn reason_for(change: Change) -> Text { reason_in(chest().draft, change) }

fn reason_in(draft: Draft, change: Change) -> Text {
  _ = Manual.of(draft).after(change) catch refusal { return refusal.reason }
  "allowed"
}

fn layout(manual: Manual) -> List<List<Int>> {
  manual.draft.pages.map(page => page.steps.map(it => it.id))
}

test "each way of breaking the order of assembly is refused, with its reason" {
  expect reason_for(:in_step(1, :add_one(:built(2)))) == "Drawer would be used before it's built."
  expect reason_for(:move_step(2, Slot { page: 1, index: 1 }))
    == "Drawer would be used before it's built."
  expect reason_for(:in_step(3, :add_one(:built(3))))
    == "Assembly 3 can't be used in the step that builds it."
  expect reason_for(:in_step(4, :add_one(:built(1))))
    == "Step 4 would need 1 × Box, which is used up by step 2."
  expect reason_for(:in_step(1, :add_one(:built(3))))
    == "A subassembly would be used before it's built."
  expect reason_for(:in_step(2, :repeat(5))) == "Step 2 would need 5 × Box, with only 4 to hand."
  expect reason_for(:in_step(2, :repeat(3))) == "Step 3 would need 4 × Drawer, with only 3 to hand."
  expect reason_for(:in_step(1, :take_out(:part(1))))
    == "Step 2 would need 4 × Box, and step 1 would no longer build it."
}

test "each way of working on a thing at the wrong time is refused, with its reason" {
  expect reason_in(shelving(), :move_step(2, Slot { page: 0, index: 0 }))
    == "Upright would be worked on before it's built."
  expect reason_in(shelving(), :move_step(1, Slot { page: 0, index: 3 }))
    == "Upright would be worked on before it's built."

  // One of the two is still to hand after step 3.
  expect reason_in(shelving(), :move_step(2, Slot { page: 0, index: 2 }))
    == "Upright would be worked on after it's been used."
  expect reason_in(shelving(), :move_step(3, Slot { page: 0, index: 0 }))
    == "Upright would be used before it's built."
  expect reason_in(shelving(), :in_step(1, :take_out(:part(1))))
    == "Step 2 would work on Upright, and step 1 would no longer build it."
  expect reason_in(cupboard(), :in_step(3, :add_one(:built(1))))
    == "Cupboard can't be used in a step that works on it."
}

test "a working step can't outrun its subassemblies, by its own times or by the number built" {
  expect reason_in(cupboard(), :in_step(3, :repeat(3)))
    == "Step 3 would need 3 × Hinged door, with only 2 to hand."
  expect reason_in(cupboard(), :in_step(1, :repeat(2)))
    == "Step 3 would need 4 × Hinged door, with only 2 to hand."
}

test "a change that names what isn't there is refused" {
  expect reason_for(:in_step(9, :repeat(2))) == "That's no longer on the sheet."
  expect reason_for(:move_step(4, Slot { page: 3, index: 0 })) == "That's no longer on the sheet."
  expect reason_for(:in_step(4, :add_one(:built(9)))) == "No step builds that any more."
  expect reason_for(:in_step(4, :add_one(:part(9))))
    == "A step would use a part that isn't in the box."
}

expect reason_for(:in_step(3, :add_one(:part(1)))) == "A step can use at most 999 of one thing."

test "a step moves within a page, to another, or onto a new one" {
  expect layout(chest().after(:move_step(3, Slot { page: 1, index: 1 }))) == [[1, 2], [4, 3]]
  expect layout(chest().after(:move_step(4, Slot { page: 0, index: 1 }))) == [[1, 4, 2], [3]]
  expect layout(chest().after(:move_step(4, Slot { page: 2, index: 0 }))) == [[1, 2], [3], [4]]
}

test "an edit that's taken back by its opposite leaves the whole sheet as it was" {
  for (there, back) in [
    (Change.retitle("Box"), Change.retitle("Chest")),
    (:save_part(knob(1, packed: 5)), :save_part(knob(1))),
    (:save_part(knob(2)), :remove_part(2)),
    (:add_step(step(5, [part(1, 1)]), Slot { page: 0, index: 1 }), :remove_step(5)),
    (:move_step(4, Slot { page: 0, index: 0 }), :move_step(4, Slot { page: 1, index: 1 })),
    (:in_step(2, :text("Push.")), :in_step(2, :text(""))),
    (:in_step(2, :caution("Gently.")), :in_step(2, :caution(""))),
    (:in_step(2, :makes("Tray")), :in_step(2, :makes("Drawer"))),
    (:in_step(2, :shows_picture(false)), :in_step(2, :shows_picture(true))),
    (:in_step(1, :repeat(99)), :in_step(1, :repeat(4))),
    (:in_step(1, :add_one(:part(1))), :in_step(1, :set_count(:part(1), 2))),
    (:in_step(2, :add_one(:part(1))), :in_step(2, :take_out(:part(1)))),
    (:in_step(3, :add_tool(:drill)), :in_step(3, :remove_tool(:drill))),
  ] {
    expect chest().after(there) != chest()
    expect chest().after(there).after(back) == chest()
  }
}

test "converting a step takes the thing out of its uses, and hands that on to later steps" {
  var expected = chest().draft
  expected.pages[0].steps[1] = Step { ..working(2, 1, []), makes: "Drawer" }
  expected.pages[1].steps[0].uses[1] = built(1, 4)
  expect chest().after(:work_on(2, 1)).draft == expected
}

test "a step that worked on what a converted step made works on the chosen thing" {
  all = Manual.of(cabinet).after(:work_on(6, 3)).after(:work_on(3, 2)).draft.steps()
  expect all.map(it => it.works_on) == [none, none, some(2), none, none, some(2)]
  expect all[5].uses == [built(5, 4)]
}

test "any other choice, such as going back to nothing, changes only that choice" {
  var expected = shelving()
  expected.pages[0].steps[1].works_on = none
  expect Manual.of(shelving()).after(:work_on(2, none)).draft == expected
  expect Manual.of(expected).after(:work_on(2, 1)).draft == shelving()
}

test "a step can't stop making what a later step uses or works on" {
  expect reason_in(cabinet, :work_on(4, 3))
    == "Step 5 would need 4 × Drawer box, and step 4 would no longer build it."
  expect reason_in(Manual.of(cabinet).after(:work_on(5, 4)).draft, :work_on(4, 3))
    == "Step 5 would work on Drawer box, and step 4 would no longer build it."
  expect reason_in(cabinet, :work_on(2, 1))
    == "Side with runners can't be used in a step that works on it."
}

test "only an empty page can be removed" {
  expect chest().after(:remove_empty_page(1)) == chest()
  expect chest().after(:add_page).after(:remove_empty_page(3)) == chest()
}

test "removing a step takes out whatever depended on it alone" {
  expect chest().after(:remove_step(1)).draft.steps().map(it => it.uses) == [[], [part(1, 999)], []]
}

test "removing a part takes it out of every step" {
  expect chest().after(:remove_part(1)).draft.steps().all(it => it.uses.is_empty())
}

test "removing a working step changes no other step" {
  var expected = shelving()
  _ = expected.pages[0].steps.remove(1)
  expect Manual.of(shelving()).after(:remove_step(2)).draft == expected
}

test "a step whose thing is no longer built becomes ordinary, with its times and remaining uses" {
  expect Manual.of(cupboard()).after(:remove_step(1)).draft.steps()[1]
    == step(3, [built(2, 1), part(7, 4)], repeat: 2)
  expect Manual.of(shelving()).after(:remove_part(1)).draft.steps() == [
    Step { id: 1, makes: "Upright", repeat: 2 },
    step(2, [part(2, 3)]),
    step(3, [part(3, 1)]),
    step(4, [built(3, 1)]),
  ]
}

test "a working step that loses all that it uses still works on its thing" {
  bare = Manual.of(shelving()).after(:remove_part(2)).draft.steps()
  expect bare[1] == Step { id: 2, works_on: 1 } and bare[2..] == shelving().steps()[2..]
}

test "a manual reads back from JSON, unless that has been edited to break a rule" {
  saved = json.encode(chest().draft)
  expect Manual.read(saved) == chest()
  expect Manual.read(saved.replace(`"repeat":4`, `"repeat":3`)) fails Refusal {
    reason: "Step 3 would need 4 × Drawer, with only 3 to hand.",
  }

  expect Manual.read(saved.replace(`"id":4`, `"id":3`)) fails Refusal {
    reason: "Something would be listed twice.",
  }

  expect Manual.read("[]") fails Refusal { reason: "It isn't a sheet that this page saved." }
}

test "a working step reads back from JSON, unless it has been pointed at something else" {
  saved = json.encode(cupboard())
  expect Manual.read(saved).draft == cupboard()
  (id, reason) = each(
    (2, "Hinged door can't be used in a step that works on it."),
    (3, "Step 3 can't work on itself."),
    (9, "No step builds that any more."),
  )

  edited = saved.replace(`"works_on":1`, "\"works_on\":{id}")
  expect (Manual.read(edited).draft.title catch refusal { refusal.reason }) == reason
}

test "a sheet from before there were working steps has just ordinary ones" {
  steps_then = `[{"id":1,"text":"","caution":"","makes":"Box","repeat":4,"uses":[],"tools":[]}]`
  saved = `{"title":"Old","parts":[],"pages":[{"id":1,"steps":` + steps_then + "}]}"
  expect Manual.read(saved).draft.steps() == [Step { id: 1, makes: "Box", repeat: 4 }]
}

test "a sheet from before a picture could be left out shows them all" {
  older = json.encode(cabinet).replace(`,"shows_picture":true`, "")
  expect not older.contains("shows_picture")
  expect Manual.read(older).draft.steps().map(it => it.shows_picture) == List.filled(6, true)
}

test "a sheet from before there were spares has none" {
  parts_then = `[{"id":1,"name":"Knob","shape":{"fitting":"knob"},"packed":3}]`
  saved = `{"title":"Old","parts":` + parts_then + `,"pages":[]}`
  expect Manual.read(saved).draft.parts == [knob(1, packed: 3, kept: 0)]
}

type Listed = part | page | step | use | tool

test "a sheet that lists anything twice isn't opened" {
  var draft = chest().draft
  match each(Listed.all) {
    :part => draft.parts.push(knob(1, packed: 2))
    :page => draft.pages.push(Page { id: 1 })
    :step => draft.pages[0].steps.push(step(4, []))
    :use => draft.pages[0].steps[0].uses.push(part(1, 1))
    :tool => draft.pages[0].steps[0].tools = [:drill, :hammer, :drill]
  }

  expect Manual.read(json.encode(draft)) fails Refusal {
    reason: "Something would be listed twice.",
  }
}
