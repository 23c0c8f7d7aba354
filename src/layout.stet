// Makes the grid that the user asked for, on a given image.
import ./axis { Axis, Length }
import ./frame { Span }
import ./grid { Grid }
import ./specimen { Image }

// What was asked for along one direction. With nothing given, one frame takes up the whole image.
pub data Spacing { range: Span? = none, size: Length? = none, step: Length? = none }

pub data Layout { across: Spacing, down: Spacing, depth: Spacing }

pub data Misfit { message: Text }

spec fn Spacing.tiles_everything(self) -> Bool {
  @range is none and (@step is none or @step == @size)
}

pub fn Layout.grid(self, image: Image) -> Grid {
  // Frames of any size tile the whole specimen, unless they're given a range or a longer step.
  claim if @across.tiles_everything() and @down.tiles_everything() and @depth.tiles_everything() {
    succeeds
      and result.columns.covers(0, image.width - 1)
      and result.rows.covers(0, image.height - 1)
      and result.layers.covers(1, image.slices)
  }

  Grid {
    columns: @across.axis("x", Span { first: 0, last: image.width - 1 }),
    rows: @down.axis("y", Span { first: 0, last: image.height - 1 }),
    layers: @depth.axis("slices", Span { first: 1, last: image.slices }),
  }
}

fn Spacing.axis(self, name: Str, whole: Span) -> Axis {
  range = @range else whole
  if range.first < whole.first or range.last > whole.last {
    fail Misfit { message: "--{name} {range} is outside the image, which has {whole}" }
  }

  size: Length = @size else range.size()
  step = @step else size
  if step < size {
    fail Misfit { message: "--step is less than the frame's size, so frames would overlap" }
  }

  Axis(range, size, step)
}
