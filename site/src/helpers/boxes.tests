// Helpers for whether what the page has laid out fits.
import test_tabs { BoundingBox }

pub fn window_of(width: Int, height: Int) -> BoundingBox {
  BoundingBox { x: 0, y: 0, width: F64(width), height: F64(height) }
}

pub fn is_within(inner: BoundingBox, outer: BoundingBox) -> Bool {
  outer.x <= inner.x
    and inner.x + inner.width <= outer.x + outer.width
    and outer.y <= inner.y
    and inner.y + inner.height <= outer.y + outer.height
}

// Whether each box is wholly in the outer one, and clear of the rest.
pub fn fit_apart(boxes: [BoundingBox], outer: BoundingBox) -> Bool {
  boxes.all(box => is_within(box, outer) and boxes.count(other => other.overlaps(box)) == 1)
}
