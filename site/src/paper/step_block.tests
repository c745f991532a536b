import test_tabs { BrowserTab, css, role }
import ../helpers as page_helpers { open_sheet }
import ../rules/helpers { board, cupboard, part, shelving, step, working }

with test_tabs

fn solids(tab: BrowserTab, place: Str) -> Int { tab.count(css("{place} .solid")) }

test "a step that hangs two doors on the cupboard calls out one, and draws both" {
  tab = open_sheet(cupboard())
  expect tab.texts(css(".checks h2")) == ["Ready to print"]
  expect tab.texts(css(".contents li"))[4..]
    == ["E 2× Door 397 × 716", "F 4× Hinge", "G 8× Screw 4 × 16"]
  expect tab.texts(css("#step-3 .repeat")) == ["2×"]
  expect tab.texts(css("#step-3 .callout :is(h4, .worked-on, li)"))
    == ["1 On Cupboard, 2 times", "2 Hinged door 1×", "G Screw 4 × 16 4×"]
  expect tab.count(css("#step-3 .exploded .wood")) == 2
  expect tab.texts(css("#step-3 .balloon")) == ["2"]
  expect tab.texts(css(".makes"))
    == ["Makes 1 × Cupboard", "Makes 2 × Hinged door", "Finished: Cupboard"]
}

test "the doors are in the cupboard's later pictures, and in none of the earlier ones" {
  tab = open_sheet(cupboard())
  tab.click(role(:tab, "Built"))
  expect tab.texts(css(".shelf .tile .name")) == ["Cupboard", "Hinged door"]

  // It has five panels, and then two doors and four hinges too.
  for earlier in ["#step-1 .exploded", "#stop-1", "#step-3 .worked-on"] {
    expect solids(tab, earlier) == 5
  }

  for later in ["#step-3 .exploded", "#stop-3", ".cover", "[aria-label='Add Cupboard']"] {
    expect solids(tab, later) == 11
  }
}

test "a step that works on two uprights has no line below it, and later steps get its runners" {
  tab = open_sheet(shelving())
  expect tab.texts(css(".bag li")) == ["B 6× Runner"]
  expect tab.texts(css("#step-2 :is(.repeat, .worked-on, h4, .makes)"))
    == ["2×", "1 On each of the 2 × Upright"]
  expect tab.texts(css("#step-3 .callout li"))[0] == "1 Upright 1×"
  expect solids(tab, "#step-3 .callout li") == 4
}

test "a third door that has no room is counted, and is the only loose end" {
  var draft = cupboard()
  draft.parts = draft.parts[..4] + [board(5, "Door", :front, (400, 738), 3)]
  draft.pages[0].steps = [draft.steps()[0], working(2, 1, [part(5, 1)], repeat: 3)]
  tab = open_sheet(draft)
  expect tab.texts(css("#step-2 .callout li")) == ["E Door 1×"]
  expect tab.texts(css(".panels li")).last() == "E 3× Door 400 × 738"
  expect tab.texts(css(".checks li p")) == ["Not drawn: 1 × Door, in step 2."]
}

test "a lone panel that's worked on is pulled out like the rest, with its own number" {
  var draft = shelving()
  draft.pages[0].steps = [step(7, [part(1, 1)]), working(2, 7, [part(3, 1)])]
  expect open_sheet(draft).texts(css("#step-2 .balloon")).sorted() == ["1", "B"]
}
