import test_tabs { BrowserTab, css, open_tab }
import ../helpers as page_helpers { open_sheet }
import ../rules/helpers { add_part, one_step, panel }

with test_tabs

// Every balloon is 1.3 em across, on its easel, clear of the others and at the end of its leader.
fn expect_tidy_balloons(tab: BrowserTab, number: Int, em: F64) {
  easel = tab.bounding_box(css("#step-{number} .easel"))
  leaders = tab.bounding_boxes(css("#step-{number} .leader"))
  shapes = tab.bounding_boxes(css("#step-{number} .balloon :is(circle, rect)"))
  marks = tab.texts(css("#step-{number} .balloon"))
  expect shapes.size > 0 and shapes.size == leaders.size
  for at, box in shapes {
    is_square = marks[at].to_int() is not none
    expect (box.width / em - if is_square { 1.17 } else { 1.3 }).abs() < 0.02
    expect easel.x <= box.x and box.x + box.width <= easel.x + easel.width
    expect easel.y <= box.y and box.y + box.height <= easel.y + easel.height
    for other in shapes[..at] { expect (other.x - box.x).hypot(other.y - box.y) > 1.3 * em }

    (x, y, line) = (box.x + box.width / 2.0, box.y + box.height / 2.0, leaders[at])
    expect min((x - line.x).abs(), (x - line.x - line.width).abs()) < 1.0
    expect min((y - line.y).abs(), (y - line.y - line.height).abs()) < 1.0
  }
}

test "the example's balloons are all one size, on the screen, on a phone and on paper" {
  set_time_limit(120s)
  tab = open_tab("/")
  for number in 1..=6 {
    expect_tidy_balloons(tab, number, tab.bounding_box(css("#inventory")).width / 52.5)
  }

  tab.resize(390, 800)
  for number in 1..=6 { expect_tidy_balloons(tab, number, 12.0) }
  tab.resize(1280, 800)
  tab.set_printing(true)
  for number in 1..=6 { expect_tidy_balloons(tab, number, 4.0 * 96.0 / 25.4) }
}

test "a crowd of balloons keeps its size and stays apart, even on a phone's small easel" {
  set_time_limit(120s)
  var draft = one_step()
  for _ in 0..24 { add_part(edit draft, 1, "Shelf", panel(:shelf, 600, 300)) }
  tab = open_sheet(draft)
  tab.resize(320, 800)
  expect tab.count(css(".balloon")) > 12
  expect_tidy_balloons(tab, 1, 12.0)
}
