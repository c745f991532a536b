import test_tabs { BrowserTab, css, open_tab, role }
import ../helpers as page_helpers { download_bag_list, open_sheet, open_sheet_file }
import ../rules/draft { Draft }
import ../rules/helpers {
  add_built, add_more, add_panel, add_step, carcass, carcass_with, cupboard, doors, open_carcass,
  part, ready_example, shelving, step, working,
}

with test_tabs

fn solids(tab: BrowserTab, place: Str) -> Int { tab.count(css("{place} .solid")) }

test "a step that hangs two doors on the cupboard calls out one, and draws both" {
  tab = open_sheet(cupboard())
  expect tab.texts(css(".checks h2")) == ["Ready to print"]
  expect tab.texts(css(".contents li"))[4..]
    == ["E 2× Door 397 × 716", "F 4× Hinge", "G 8× Screw 4 × 16"]
  expect tab.texts(css("#step-3 .repeat")) == ["2×"]
  expect tab.texts(css("#step-3 .callout :is(h4, .worked-on, li)"))
    == ["1 On Cupboard, 2 times", "2 Hinged door 1×", "G Screw 4 × 16 4×"]
  expect tab.count(css("#step-3 .exploded .wood")) == 2
  expect tab.texts(css("#step-3 .balloon")) == ["2"]
  expect tab.texts(css(".makes"))
    == ["Makes 1 × Cupboard", "Makes 2 × Hinged door", "Finished: Cupboard"]
}

test "the doors are in the cupboard's later pictures, and in none of the earlier ones" {
  tab = open_sheet(cupboard())
  tab.click(role(:tab, "Built"))
  expect tab.texts(css(".shelf .tile .name")) == ["Cupboard", "Hinged door"]

  // It has five panels, and then two doors and four hinges too.
  for earlier in ["#step-1 .exploded", "#stop-1", "#step-3 .worked-on"] {
    expect solids(tab, earlier) == 5
  }

  for later in ["#step-3 .exploded", "#stop-3", ".cover", "[aria-label='Add Cupboard']"] {
    expect solids(tab, later) == 11
  }
}

test "a step that works on two uprights has no line below it, and later steps get its runners" {
  tab = open_sheet(shelving())
  expect tab.texts(css(".bag li")) == ["B 6× Runner"]
  expect tab.texts(css("#step-2 :is(.repeat, .worked-on, h4, .makes)"))
    == ["2×", "1 On each of the 2 × Upright"]
  expect tab.texts(css("#step-3 .callout li"))[0] == "1 Upright 1×"
  expect solids(tab, "#step-3 .callout li") == 4
}

test "a third door that has no room is counted, and is the only loose end" {
  var draft = carcass()
  add_step(edit draft, works_on: 1, repeat: 3)
  add_panel(edit draft, 1, :front, 400, 738)
  tab = open_sheet(draft)
  expect tab.texts(css("#step-2 .callout li")) == ["E Door 1×"]
  expect tab.texts(css(".panels li")).last() == "E 3× Door 400 × 738"
  expect tab.texts(css(".checks li p")) == ["Not drawn: 1 × Door, in step 2."]
}

test "a lone panel that's worked on is pulled out like the rest, with its own number" {
  var draft = shelving()
  draft.pages[0].steps = [step(7, [part(1, 1)]), working(2, 7, [part(3, 1)])]
  expect open_sheet(draft).texts(css("#step-2 .balloon")).sorted() == ["1", "B"]
}

// The drawings take this for one cupboard with three bays.
fn two_under_a_worktop() -> Draft {
  var draft = open_carcass(600, 720, repeat: 2, makes: "Cupboard")
  add_step(edit draft, makes: "Counter")
  add_built(edit draft, 2, 1)
  add_panel(edit draft, 1, :top, 1200, 420)
  draft.pages[0].steps[1].text = "Lay the worktop on both."
  draft
}

fn toggle_picture(tab: BrowserTab, number: Int) {
  tab.click("Go to step {number}")
  tab.click("Show the picture")
}

// How many panels there are in step 1, in step 2's callout, in step 2 and on the cover.
fn counter_pictures(tab: BrowserTab) -> List<Int> {
  ["#step-1 .diagram", "#step-2 .callout", "#step-2 .diagram", ".cover"].map(it => solids(tab, it))
}

test "a wrong picture can be left out of its step and the cover, and all the words stay" {
  tab = open_sheet(two_under_a_worktop())
  expect counter_pictures(tab) == [4, 4, 9, 9]
  toggle_picture(tab, 2)
  expect not tab.is_checked("Show the picture")
  expect tab.texts(css(".checks h2")) == ["Ready to print"]
  tab.set_printing(each(false, true))
  expect counter_pictures(tab) == [4, 4, 0, 0]
  expect tab.texts(css("#step-2 :is(.step-head, .callout li, .makes)"))
    == ["2 Lay the worktop on both.", "1 Cupboard 2×", "D Top 1200 × 420 1×", "Finished: Counter"]
}

test "leaving a picture out is one edit to undo, and lasts through a reload and a file" {
  tab = open_sheet(two_under_a_worktop())
  toggle_picture(tab, 2)
  tab.click("Undo")
  expect counter_pictures(tab) == [4, 4, 9, 9]
  expect tab.is_checked("Show the picture") and tab.is_disabled("Undo")
  tab.click("Redo")
  tab.reload()
  expect counter_pictures(tab) == [4, 4, 0, 0]

  tab.click("Save file")
  other = open_tab("/", browser: "other")
  open_sheet_file(other, tab.downloads()[0].text())
  expect counter_pictures(other) == [4, 4, 0, 0]
  toggle_picture(other, 2)
  expect counter_pictures(other) == [4, 4, 9, 9]
}

// What has to stay when the example's step 4 loses its picture.
fn rest_of_the_example(tab: BrowserTab) -> List<Text> {
  pictures = ["#step-5 .diagram", "#step-6 .diagram", ".cover"]
  pictures.map(
    it => "{solids(tab, it)} {tab.attribute(css("{it} [viewBox]:has(> .solid)"), "viewBox") else ""}"
  )
    + tab.texts(css(".contents li"))
    + download_bag_list(tab)
}

test "a later callout names a thing whose picture is left out, and later pictures stay" {
  tab = open_sheet(ready_example())
  before = rest_of_the_example(tab)
  toggle_picture(tab, 4)
  expect solids(tab, "#step-4 .diagram") == 0 and solids(tab, "#step-5 .callout") == 0
  expect tab.texts(css("#step-4 .makes")) == ["Makes 4 × Drawer box"]
  expect tab.texts(css("#step-5 .callout li"))[0] == "4 Drawer box 1×"
  expect rest_of_the_example(tab) == before
}

test "the tray keeps a picture that's left out of the strip of steps and a later callout" {
  tab = open_sheet(ready_example())
  tab.click(role(:tab, "Built"))
  places = ["[aria-label='Add Drawer']", "#stop-5", "#step-6 .callout li:nth-child(2)"]
  expect places.map(it => solids(tab, it)) == [7, 7, 7]
  toggle_picture(tab, 5)
  expect places.map(it => solids(tab, it)) == [7, 0, 0]
}

test "a step that's converted still has its picture left out, and the earlier one stays" {
  tab = open_sheet(ready_example())
  toggle_picture(tab, 3)
  tab.type("Works on", "Frame")
  expect not tab.is_checked("Show the picture") and solids(tab, "#step-3 .diagram") == 0
  expect tab.texts(css("#step-3 .worked-on")) == ["2 On Frame"]
  expect solids(tab, "#step-3 .worked-on") == 12
  expect tab.texts(css("#step-6 .callout li"))[0] == "2 Frame 1×"
  expect solids(tab, "#step-6 .callout li:first-child") == 0
  expect solids(tab, "#step-2 .diagram") == 12 and solids(tab, ".cover") == 45
}

// After the cupboard's three steps, step 4 gives it a worktop, step 5 a shelf, and step 6 is words.
fn sideboard() -> Draft {
  var draft = cupboard()
  add_step(edit draft, makes: "Sideboard")
  add_built(edit draft, 1, 1)
  add_panel(edit draft, 1, :top, 840, 420)
  add_step(edit draft, works_on: 4)
  add_panel(edit draft, 1, :shelf, 764, 380)
  add_step(edit draft)
  draft.pages[0].steps[5].text = "Stand it up."
  draft
}

// Every picture of its subassemblies that's printed, each with the step that it shows the end of.
const sideboard_pictures: List<(Text, Int)> = [
  ("#step-1 .diagram", 1),
  ("#step-2 .diagram", 2),
  ("#step-3 .worked-on", 1),
  ("#step-3 .callout li", 2),
  ("#step-3 .diagram", 3),
  ("#step-4 .callout li", 3),
  ("#step-4 .diagram", 4),
  ("#step-5 .worked-on", 4),
  ("#step-5 .diagram", 5),
  (".cover", 5),
]

fn all_words(tab: BrowserTab) -> List<Text> {
  tab.texts(css(".checks h2, .contents li, .step-head, .worked-on, .callout li, .makes"))
}

// Changing one box at a time in this order goes through all 32 choices of five boxes.
fn clicks_through(boxes: Int) -> List<Int> {
  if boxes == 0 {
    []
  } else {
    clicks_through(boxes - 1) + [boxes] + clicks_through(boxes - 1)
  }
}

test "whichever boxes are unticked, just those steps' pictures go, wherever they were" {
  set_time_limit(300s)
  tab = open_sheet(sideboard())
  (words, before) = (all_words(tab), sideboard_pictures.map(it => solids(tab, it.0)))
  expect not before.has(0)

  var is_shown = List.filled(6, true)
  for clicked in clicks_through(5) {
    toggle_picture(tab, clicked)
    is_shown[clicked] = not is_shown[clicked]
    for number in 1..=5 {
      expect (solids(tab, "#stop-{number}") > 0) == is_shown[number]
    }

    expect all_words(tab) == words

    tab.set_printing(true)
    after = sideboard_pictures.map(it => solids(tab, it.0))
    for at, (_, number) in sideboard_pictures {
      expect after[at] == if is_shown[number] { before[at] } else { 0 }
    }

    // A picture that's added anywhere else on the paper would show up here.
    expect solids(tab, ".paper") == after.sum()
    tab.set_printing(false)
  }
}

test "a step that has no picture has no box for it" {
  var draft = sideboard()
  if each(false, true) { add_more(edit draft, 2, 7) }  // These are screws.
  tab = open_sheet(draft)
  for number in 1..=6 {
    tab.click("Go to step {number}")
    expect tab.is_visible("Show the picture") == (number < 6)
  }
}

test "a door with no room is still owned up to when its picture is left out" {
  tab = open_sheet(carcass_with([doors(3, 400, 738)]))
  toggle_picture(tab, 2)
  expect solids(tab, "#step-2 .diagram") == 0
  expect tab.texts(css(".undrawn, .checks li p"))
    == ["There's no room to draw 1 × Door.", "Not drawn: 1 × Door, in step 2."]
}

test "the other picture on the page keeps its size and its place" {
  tab = open_sheet(two_under_a_worktop())
  tab.click("Go to step 2")
  before = tab.bounding_box(css("#step-1 .exploded"))
  tab.click("Show the picture")
  expect tab.bounding_box(css("#step-1 .exploded")) == before
}
