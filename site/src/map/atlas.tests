import test_tabs { BoundingBox, BrowserTab, css, wait }
import ../playing { open_game }

with test_tabs

const focused = css(".steppe :focus")
const mark = css(".door:focus-visible, .target:focus-visible + .focus-ring")

fn is_inside(inner: BoundingBox, outer: BoundingBox) -> Bool {
  inner.x >= outer.x - 1.0
    and inner.y >= outer.y - 1.0
    and inner.x + inner.width <= outer.x + outer.width + 1.0
    and inner.y + inner.height <= outer.y + outer.height + 1.0
}

// Whether the whole mark is in the map's frame and in the window, once the map has come to rest.
fn shows_focus(tab: BrowserTab, width: Int, height: Int) -> Bool {
  wait(1s)
  window = BoundingBox { x: 0.0, y: 0.0, width: F64(width), height: F64(height) }
  box = tab.bounding_box(mark)
  is_inside(box, tab.bounding_box(css("#map"))) and is_inside(box, window)
}

test "each ger and valley of a zoomed map can be seen while it has the focus" {
  set_time_limit(2m)
  tab = open_game()
  tab.resize(1366, 768)
  for _ in 0..each(1, 2) { tab.click("Zoom in") }

  var stops = Set<Text>()
  for key in List.filled(10, "shift+tab") + List.filled(9, "tab") {
    tab.press(key)
    expect shows_focus(tab, 1366, 768)
    stops.add(tab.name_of(focused))
    if tab.is_focused("Camp at Larch Vale") { tab.press("enter") }
  }

  expect stops.size == 10 and tab.is_visible("Summer at Larch Vale")
}
