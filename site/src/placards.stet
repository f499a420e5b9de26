// Where a sign goes while it shows its name, so that all of it can be read. It's all in pixels.

pub data Extent { width: Int = 0, height: Int = 0 }

pub data Placard { left: Int, top: Int, size: Extent }

fn Placard.overlaps(self, other: Placard) -> Bool {
  @left < other.left + other.size.width
    and other.left < @left + @size.width
    and @top < other.top + other.size.height
    and other.top < @top + @size.height
}

// Moves a placard onto the stage, and then up or down as little as will clear those that are there.
pub fn Placard.fit(self, stage: Extent, others: [Placard]) -> Placard {
  claim result.size == @size
  claim if @size.width <= stage.width { 0 <= result.left <= stage.width - @size.width }
  claim if @size.height <= stage.height { 0 <= result.top <= stage.height - @size.height }

  // It only covers another if there's no height on the stage at which it wouldn't.
  claim every top in 0..=stage.height - @size.height {
    if (Placard { ..result, top }).is_clear_of(others) { result.is_clear_of(others) }
  }

  // One that's already well placed stays where it is.
  claim if 0 <= @left <= stage.width - @size.width
      and 0 <= @top <= stage.height - @size.height
      and @is_clear_of(others) {
    result == self
  }

  (last_left, last_top) = (stage.width - @size.width, stage.height - @size.height)
  start = Placard {
    left: max(min(@left, last_left), 0),
    top: max(min(@top, last_top), 0),
    size: @size,
  }

  for shift in 0..=last_top {
    invariant every top in 0..=last_top {
      if (top - start.top).abs() < shift { not (Placard { ..start, top }).is_clear_of(others) }
    }

    (below, above) =
      (Placard { ..start, top: start.top + shift }, Placard { ..start, top: start.top - shift })
    if below.top <= last_top and below.is_clear_of(others) { return below }
    if above.top >= 0 and above.is_clear_of(others) { return above }
  }

  start
}

fn Placard.is_clear_of(self, others: [Placard]) -> Bool {
  not others.any(other => @overlaps(other))
}
