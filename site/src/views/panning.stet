// Brings a part of a Zoomable's picture into view.
import browser
import extra/gestures { Motion }
import extra/zoomable { Zoom }
import extra/zoomable/zoom { Extent }

// Moves `part` as near to the middle of the frame as the picture's edges allow, at the same scale.
// Returns none if all of it can be seen already. The picture has to be the size of its frame.
pub fn to_show(part: browser.Element, take current: Zoom) -> Zoom? {
  zoomable = part.closest(".zoomable") else panic("the part should be in a Zoomable")
  frame = zoomable.element(".zoomable-frame").get_bounding_client_rect()
  buttons = zoomable.element(".zoomable-buttons").get_bounding_client_rect()

  // A part that's still swinging would be measured in the wrong place.
  for animation in part.get_animations() { animation.finish() }
  box = part.get_bounding_client_rect()
  if is_inside(box, frame) and not overlaps(box, buttons) { return none }

  (x, y) = (frame.width / 2.0, frame.height / 2.0)
  motion = Motion {
    x,
    y,
    dx: frame.x + x - (box.x + box.width / 2.0),
    dy: frame.y + y - (box.y + box.height / 2.0),
  }

  var moved = current
  moved.follow(
    motion,
    Extent(frame.width, frame.width),
    Extent(frame.height, frame.height),
    moved.scale,
  )
  moved
}

fn is_inside(inner: DOMRect, outer: DOMRect) -> Bool {
  outer.left <= inner.left
    and inner.right <= outer.right
    and outer.top <= inner.top
    and inner.bottom <= outer.bottom
}

fn overlaps(one: DOMRect, other: DOMRect) -> Bool {
  one.left < other.right
    and other.left < one.right
    and one.top < other.bottom
    and other.top < one.bottom
}
