// How far the map has to move to show a part of it.
import page { Rect }
import extra/zoomable/zoom { Zoom }

// The part is kept within this much of the frame each way, which leaves room for its mark and keeps
// it clear of the zoom buttons.
const room = 0.7

// `part` and `map` are as they're drawn, at any zoom. It only zooms out if the part is too large.
pub fn showing(before: Zoom, part: Rect, map: Rect) -> Zoom {
  (left, top) = ((part.x - map.x) / map.width, (part.y - map.y) / map.height)
  (width, height) = (part.width / map.width, part.height / map.height)
  scale = min(before.scale, (room / max(width, height)).floor())
  Zoom.new(
    scale: scale,
    x: middle_for(before.x, left, left + width, scale),
    y: middle_for(before.y, top, top + height, scale),
  )
}

// The nearest middle that has room for all from `start` to `end`, as far as the map's edges allow.
fn middle_for(middle: F64, start: F64, end: F64, scale: F64) -> F64 {
  half = 0.5 / scale
  nearest = min(max(middle, end - half * room), start + half * room)
  min(max(nearest, half), 1.0 - half)
}
