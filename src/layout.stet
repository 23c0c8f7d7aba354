// Makes the grid that the user asked for, on a given image.
import ./axis { Axis, Length }
import ./frame { Span }
import ./grid { Grid }
import ./specimen { Image }

// What was asked for along one direction. With nothing given, one frame takes up the whole image.
pub data Spacing { range: Span? = none, size: Length? = none, step: Length? = none }

pub data Layout { across: Spacing, down: Spacing, depth: Spacing }

pub data Misfit { message: Text }

spec fn Spacing.tiles_everything(self) -> Bool {
  @range is none and (@step is none or @step == @size)
}

pub spec fn Layout.tiles_everything(self) -> Bool {
  @across.tiles_everything() and @down.tiles_everything() and @depth.tiles_everything()
}

// Whether the range is inside `whole`, and the frames don't overlap.
spec fn Spacing.fits(self, whole: Span) -> Bool {
  range = @range else whole
  size = @size else (range.last - range.first + 1)
  whole.first <= range.first and range.last <= whole.last and size <= (@step else size)
}

pub spec fn Layout.fits(self, image: Image) -> Bool {
  @across.fits(Span { first: 0, last: image.width - 1 })
    and @down.fits(Span { first: 0, last: image.height - 1 })
    and @depth.fits(Span { first: 1, last: image.slices })
}

spec fn Spacing.describes(self, axis: Axis, whole: Span) -> Bool {
  range = @range else whole
  size = @size else (range.last - range.first + 1)
  axis.is_spaced(range, size, @step else size)
}

// Whether the grid has just the frames that were asked for, each in its place and of its size.
pub spec fn Layout.describes(self, grid: Grid, image: Image) -> Bool {
  @across.describes(grid.columns, Span { first: 0, last: image.width - 1 })
    and @down.describes(grid.rows, Span { first: 0, last: image.height - 1 })
    and @depth.describes(grid.layers, Span { first: 1, last: image.slices })
}

pub fn Layout.grid(self, image: Image) -> Grid {
  claim succeeds == @fits(image)
  claim if succeeds { @describes(result, image) }

  // Frames of any size tile the whole specimen, unless they're given a range or a longer step.
  claim if @tiles_everything() {
    succeeds
      and result.columns.covers(0, image.width - 1)
      and result.rows.covers(0, image.height - 1)
      and result.layers.covers(1, image.slices)
  }

  Grid {
    columns: @across.axis("x", Span { first: 0, last: image.width - 1 }),
    rows: @down.axis("y", Span { first: 0, last: image.height - 1 }),
    layers: @depth.axis("slices", Span { first: 1, last: image.slices }),
  }
}

fn Spacing.axis(self, name: Str, whole: Span) -> Axis {
  range = @range else whole
  if range.first < whole.first or range.last > whole.last {
    fail Misfit { message: "--{name} {range} is outside the image, which has {whole}" }
  }

  size: Length = @size else range.size()
  step = @step else size
  if step < size {
    fail Misfit { message: "--step is less than the frame's size, so frames would overlap" }
  }

  Axis(range, size, step)
}
