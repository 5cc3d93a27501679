import random
import test_tabs { BoundingBox, BrowserTab, css, wait }
import ../playing { open_game }
import ../rules/land { Neighbor, Valley }

with test_tabs

const focused = css(".steppe :focus")
const mark = css(".door:focus-visible, .target:focus-visible + .focus-ring")

fn is_inside(inner: BoundingBox, outer: BoundingBox) -> Bool {
  inner.x >= outer.x - 1.0
    and inner.y >= outer.y - 1.0
    and inner.x + inner.width <= outer.x + outer.width + 1.0
    and inner.y + inner.height <= outer.y + outer.height + 1.0
}

// Whether the whole mark is in the map's frame and in the window, once the map has come to rest.
fn shows_focus(tab: BrowserTab, width: Int, height: Int) -> Bool {
  wait(1s)
  window = BoundingBox { x: 0.0, y: 0.0, width: F64(width), height: F64(height) }
  box = tab.bounding_box(mark)
  is_inside(box, tab.bounding_box(css("#map"))) and is_inside(box, window)
}

test "each ger and valley of a zoomed map can be seen while it has the focus" {
  set_time_limit(2m)
  tab = open_game()
  tab.resize(1366, 768)
  for _ in 0..each(1, 2) { tab.click("Zoom in") }

  var stops = Set<Text>()
  for key in List.filled(10, "shift+tab") + List.filled(9, "tab") {
    tab.press(key)
    expect shows_focus(tab, 1366, 768)
    stops.add(tab.name_of(focused))
    if tab.is_focused("Camp at Larch Vale") { tab.press("enter") }
  }

  expect stops.size == 10 and tab.is_visible("Summer at Larch Vale")
}

type Step = next | previous | zoom_in | pan | pinch | drag

fn take_step(tab: BrowserTab, step: Step) {
  frame = css(".zoomable-frame")
  match step {
    :next => tab.press("tab")
    :previous => tab.press("shift+tab")
    :zoom_in => tab.press_in(frame, "+")
    :pan => for key in ["left", "up", "left"] { tab.press_in(frame, key) }
    :pinch => {
      box = tab.bounding_box(frame)
      (x, y) = (box.width * 0.8, box.height / 2.0)
      for finger in 1..=2 {
        tab.finger_down(frame, x - 20.0 * F64(finger), y, finger: finger)
      }

      tab.finger_move(frame, x - 100.0, y, finger: 2)
      for finger in 1..=2 { tab.finger_up(finger: finger) }
    }
    :drag => {
      box = tab.bounding_box(frame)
      tab.point_at(frame, box.width * 0.9, box.height / 2.0)
      tab.pointer_down()
      for part in [0.5, 0.1] { tab.point_at(frame, box.width * part, box.height / 2.0) }
      tab.pointer_up()
    }
  }
}

test "whatever has the keyboard's focus on the map can be seen, however the map was moved" {
  set_time_limit(2m)
  (width, height) = each((1366, 768), (1920, 600), (390, 800))
  var dice = random.new(width)

  tab = open_game([:set_out(:lake)])
  tab.resize(width, height)
  stops = Valley.all.map(it => "Camp at {it.title}") + Neighbor.all.map(it => "Visit {it.title}")

  for stop in stops.filter(it => tab.count(css("[aria-label='{it}']")) == 1) {
    tab.press_in(stop, "shift")
    expect shows_focus(tab, width, height)
    for _ in 0..2 {
      take_step(tab, Step.all[dice.below(Step.all.size)])
      if tab.count(mark) > 0 { expect shows_focus(tab, width, height) }
    }
  }
}

test "a valley that has the keyboard's focus isn't left behind by a pinch or a drag" {
  tab = open_game()
  tab.click("Zoom in")
  tab.press_in("Camp at Larch Vale", "shift")
  wait(1s)
  take_step(tab, each(:pinch, :drag))
  expect tab.count(mark) == 0 or shows_focus(tab, 1280, 800)
}

test "a click on a valley or a ger doesn't move a zoomed map, and a drag does" {
  tab = open_game()
  tab.click("Zoom in")
  wait(1s)
  before = tab.bounding_box(css(".steppe"))

  for label in ["Camp at Crane Lake", "Visit Saran", "Close"] {
    tab.click(label)
    wait(1s)
    expect tab.bounding_box(css(".steppe")) == before
  }

  take_step(tab, :drag)
  wait(1s)
  after = tab.bounding_box(css(".steppe"))
  expect after.x == before.x - before.width / 4.0 and after.width == before.width
}

test "a valley that was clicked and then left behind comes back when a key is pressed on it" {
  tab = open_game()
  tab.click("Camp at Larch Vale")
  take_step(tab, :pinch)
  wait(1s)
  expect not is_inside(tab.bounding_box(focused), tab.bounding_box(css("#map")))
  tab.press("enter")
  expect shows_focus(tab, 1280, 800)
}

test "the map zooms out only as far as a valley needs, and its frame still takes the keys" {
  tab = open_game()
  whole = tab.bounding_box(css(".steppe")).width
  for _ in 0..8 { take_step(tab, :zoom_in) }

  for (stop, scale) in [("Visit Dorj", 4.0), ("Camp at Larch Vale", 2.0)] {
    tab.press_in(stop, "shift")
    wait(1s)
    expect (tab.bounding_box(css(".steppe")).width / whole - scale).abs() < 0.01
  }
}
