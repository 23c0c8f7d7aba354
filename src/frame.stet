// The counting rule for one volume, which is a frame held through a range of slices.
//
//     #            # is the forbidden line. It runs through the pixels just outside the left and
//     #.....       bottom edges, and extends up and down without end.
//     #.....
//     #.....       . is the inside. Its top and right edges accept.
//     ######
//          #
import ./pixels { Coordinate, Run }

// Both ends are included.
pub data Span { first: Coordinate, last: Coordinate } where first <= last

pub fn Span.size(self) -> Int { @last - @first + 1 }

pub Span is Shown {
  fn text(self) -> Text {
    if @first == @last { "{@first}" } else { "{@first}-{@last}" }
  }
}

pub Span is FromText {
  misfit = "must be a number, or a rising range such as 20-119"

  fn read(text: Str) -> Span? {
    (before, after) = text.cut('-')
    first = try Coordinate.of(try before.parse_digits(10))
    last = try Coordinate.of(try (after else before).parse_digits(10))
    if first <= last { Span { first, last } } else { none }
  }
}

pub data Volume { xs: Span, ys: Span, slices: Span }

pub fn Volume.meets(self, run: Run) -> Bool {
  @slices.first <= run.slice <= @slices.last
    and @ys.first <= run.y <= @ys.last
    and run.left <= @xs.last
    and run.right >= @xs.first
}

// Whether the run is in an earlier slice, or reaches the forbidden line or its far side. Testing
// the whole far side matters when two lobes of a cell only join in deeper slices.
pub fn Volume.forbids(self, run: Run) -> Bool {
  if run.slice < @slices.first { return true }
  run.slice <= @slices.last
    and (run.left < @xs.first or (run.y > @ys.last and run.left <= @xs.last))
}

// The counting rule. `cell` is all of one cell's pixels, in every slice.
pub spec fn counts(volume: Volume, cell: [Run]) -> Bool {
  (any run in cell { volume.meets(run) }) and (every run in cell { not volume.forbids(run) })
}

// The rest of this file checks the rule against the picture above, a pixel at a time.

spec fn is_within(span: Span, at: Int) -> Bool { span.first <= at <= span.last }

spec fn is_on_forbidden_line(volume: Volume, x: Int, y: Int) -> Bool {
  (x == volume.xs.first - 1 and y <= volume.ys.last + 1)
    or (y == volume.ys.last + 1 and is_within(volume.xs, x))
    or (x == volume.xs.last and y > volume.ys.last)
}

pub proof fn touching_the_forbidden_line_rejects(volume: Volume, cell: [Run], run: Run, x: Int) {
  require cell.has(run), run.left <= x <= run.right
  require is_within(volume.slices, run.slice), is_on_forbidden_line(volume, x, run.y)

  claim not counts(volume, cell)
}

pub proof fn a_cell_is_counted_where_it_first_appears(volume: Volume, cell: [Run], top: Run) {
  require cell.has(top), every run in cell { top.slice <= run.slice }
  require counts(volume, cell)

  claim is_within(volume.slices, top.slice)
}

// The cell may cross the top and right edges, and go on into deeper slices.
pub proof fn the_other_edges_accept(volume: Volume, cell: [Run], inside: Run, x: Int) {
  require cell.has(inside), inside.left <= x <= inside.right, is_within(volume.xs, x)
  require is_within(volume.ys, inside.y), is_within(volume.slices, inside.slice)
  require every run in cell {
    run.slice >= volume.slices.first and run.left >= volume.xs.first and run.y <= volume.ys.last
  }

  claim counts(volume, cell)
}
