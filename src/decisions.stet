// Says why each volume that a cell reaches counts it or rejects it. The grid has already decided
// which, so nothing here can change a count.
import ./frame { Volume }
import ./grid { Grid, Place }
import ./pixels { Run }
import ./specimen { Image }

pub data Decision { place: Place, verdict: Verdict }
pub type Verdict = counted(List<Closeness>) | rejected(Rejection)

// The ways in which a counted cell can be borderline.
pub table Closeness | text: Str {
  top_edge          | "reaches the accepting top edge"
  right_edge        | "reaches the accepting right edge"
  goes_deeper       | "first appears here, and goes on below these slices"
  top_slice         | "is in slice 1, with no slice above to check"
  image_edge        | "may be cut off by the image's edge"
}

pub type Rejection = appears_earlier(slice: Int) | touches(LinePart, Pixel) | lobe_beyond(Pixel)
pub data Pixel { x: Int, y: Int, slice: Int }

// If a cell touches several parts, the first of these is reported.
pub table LinePart   | text: Str {
  left_edge          | "left edge"
  bottom_edge        | "bottom edge"
  upward_extension   | "upward extension"
  downward_extension | "downward extension"
}

// Returns a decision for each volume that has a pixel of the cell, except for one that counts it
// with nothing to remark on.
pub fn borderline(grid: Grid, image: Image, cell: [Run]) -> List<Decision> {
  home = grid.home(cell)
  first_slice = cell.map(run => run.slice).min() else panic("a cell has a pixel")
  strips = runs_by_column(grid, cell)
  var decisions = List<Decision>()
  for place in places_met(grid, cell) {
    volume = grid.volume(place)
    if place == home {
      remarks = Closeness.all.filter(way => cell.any(run => is_close(way, volume, image, run)))
      if not remarks.is_empty() {
        decisions.push(Decision { place, verdict: :counted(remarks) })
      }
    } else {
      strip = strips.get((place.layer, place.column)) else panic("the cell meets this column")
      decisions.push(Decision {
        place,
        verdict: :rejected(rejection(volume, first_slice, strip, cell)),
      })
    }
  }

  decisions
}

fn places_met(grid: Grid, cell: [Run]) -> List<Place> {
  var places = Set<Place>()
  for run in cell {
    layer = grid.layers.find(run.slice, run.slice) else continue
    row = grid.rows.find(run.y, run.y) else continue
    (start, end) = grid.columns.overlapping(run.left, run.right)
    for column in start..end { _ = places.add(Place { layer, row, column }) }
  }

  places.keys().sorted_by(place => (place.layer, place.row, place.column))
}

// For each layer and column, the runs that could touch its forbidden lines. Dense tissue can link
// into one huge cell, and searching all of that for every frame would take too long.
fn runs_by_column(grid: Grid, cell: [Run]) -> Map<(Size, Size), List<Run>> {
  var strips = Map<(Size, Size), List<Run>>()
  for run in cell {
    layer = grid.layers.find(run.slice, run.slice) else continue
    (start, end) = grid.columns.overlapping(run.left, run.right + 1)
    for column in start..end { strips.get_or_insert((layer, column), []).push(run) }
  }

  strips
}

fn is_close(way: Closeness, volume: Volume, image: Image, run: Run) -> Bool {
  match way {
    :top_edge => volume.meets(run) and run.y == volume.ys.first
    :right_edge => volume.meets(run) and run.right >= volume.xs.last
    :goes_deeper => run.slice > volume.slices.last
    :top_slice => run.slice == 1
    :image_edge =>
      run.left == 0 or run.y == 0 or run.right == image.width - 1 or run.y == image.height - 1
  }
}

fn rejection(volume: Volume, first_slice: Int, strip: [Run], cell: [Run]) -> Rejection {
  if first_slice < volume.slices.first { return :appears_earlier(first_slice) }
  for part in LinePart.all {
    for run in strip {
      if contact(part, volume, run) is some(x) {
        return :touches(part, Pixel { x, y: run.y, slice: run.slice })
      }
    }
  }

  lobe = cell.first_where(run => volume.forbids(run)) else panic("the grid rejected the cell")
  :lobe_beyond(Pixel { x: lobe.left, y: lobe.y, slice: lobe.slice })
}

// Returns the x at which the run first touches this part of the line.
fn contact(part: LinePart, volume: Volume, run: Run) -> Int? {
  left = volume.xs.first - 1
  right = volume.xs.last
  bottom = volume.ys.last + 1
  (is_level, from, to) = match part {
    :left_edge => (volume.ys.first <= run.y < bottom, left, left)
    :bottom_edge => (run.y == bottom, left, right)
    :upward_extension => (run.y < volume.ys.first, left, left)
    :downward_extension => (run.y > bottom, right, right)
  }

  if is_level and run.left <= to and run.right >= from { max(run.left, from) } else { none }
}

pub fn Verdict.reason(self) -> Text {
  match self {
    :counted(remarks) => remarks.map(remark => remark.text).join("; ")
    :rejected(:appears_earlier(slice)) => "first appears in slice {slice}, above these slices"
    :rejected(:touches(part, pixel)) => "touches the forbidden line's {part.text} at {pixel.text()}"
    :rejected(:lobe_beyond(pixel)) => "has a lobe beyond the forbidden line, at {pixel.text()}"
  }
}

fn Pixel.text(self) -> Text { "({@x}, {@y}) in slice {@slice}" }
