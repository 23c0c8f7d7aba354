// Says why each volume that a cell reaches counts it or rejects it. The grid has already decided
// which, so nothing here can change a count.
import ./frame { Volume, counts }
import ./grid { Grid, Place }
import ./pixels { Run }
import ./rejection_runs { RejectionRuns }
import ./specimen { Image }

pub data Decision { place: Place, verdict: Verdict }
pub type Verdict = counted(List<Closeness>) | rejected(Rejection)

// The ways in which a counted cell can be borderline.
pub table Closeness | text: Str {
  top_edge          | "reaches the accepting top edge"
  right_edge        | "reaches the accepting right edge"
  goes_deeper       | "first appears here, and goes on below these slices"
  top_slice         | "is in slice 1, with no slice above to check"
  image_edge        | "may be cut off by the image's edge"
}

pub type Rejection = appears_earlier(slice: Int) | touches(LinePart, Pixel) | lobe_beyond(Pixel)
pub data Pixel { x: Int, y: Int, slice: Int }

// If a cell touches several parts, the first of these is reported.
pub table LinePart   | text: Str {
  left_edge          | "left edge"
  bottom_edge        | "bottom edge"
  upward_extension   | "upward extension"
  downward_extension | "downward extension"
}

spec fn has_pixel(cell: [Run], pixel: Pixel) -> Bool {
  any run in cell {
    run.slice == pixel.slice and run.y == pixel.y and run.left <= pixel.x <= run.right
  }
}

// The corner belongs to the bottom edge.
spec fn LinePart.passes_through(self, volume: Volume, x: Int, y: Int) -> Bool {
  match self {
    :left_edge => x == volume.xs.first - 1 and volume.ys.first <= y <= volume.ys.last
    :bottom_edge => y == volume.ys.last + 1 and volume.xs.first - 1 <= x <= volume.xs.last
    :upward_extension => x == volume.xs.first - 1 and y < volume.ys.first
    :downward_extension => x == volume.xs.last and y > volume.ys.last + 1
  }
}

spec fn Rejection.is_true_of(self, volume: Volume, cell: [Run]) -> Bool {
  match self {
    :appears_earlier(slice) => slice < volume.slices.first
      and (any run in cell { run.slice == slice })
      and every run in cell { run.slice >= slice }
    :touches(part, pixel) => has_pixel(cell, pixel)
      and volume.slices.first <= pixel.slice <= volume.slices.last
      and part.passes_through(volume, pixel.x, pixel.y)
    :lobe_beyond(pixel) => has_pixel(cell, pixel)
      and volume.slices.first <= pixel.slice <= volume.slices.last
      and (pixel.x < volume.xs.first - 1
        or (pixel.y > volume.ys.last + 1 and pixel.x < volume.xs.last))
  }
}

// What each remark means is left to `is_close`, which is only tested.
spec fn Verdict.is_true_of(self, volume: Volume, image: Image, cell: [Run]) -> Bool {
  match self {
    :counted(remarks) => counts(volume, cell)
      and every way: Closeness { remarks.has(way) == comes_close(way, volume, image, cell) }
    :rejected(reason) => not counts(volume, cell) and reason.is_true_of(volume, cell)
  }
}

spec fn comes_close(way: Closeness, volume: Volume, image: Image, cell: [Run]) -> Bool {
  any run in cell { is_close(way, volume, image, run) }
}

spec fn is_borderline(volume: Volume, image: Image, cell: [Run]) -> Bool {
  (any run in cell { volume.meets(run) })
    and (not counts(volume, cell) or any way: Closeness { comes_close(way, volume, image, cell) })
}

// Returns a decision for each volume that has a pixel of the cell, except for one that counts it
// with nothing to remark on.
pub fn borderline(grid: Grid, image: Image, cell: [Run]) -> List<Decision> {
  proved require cell.size > 0

  claim every place: Place {
    (any decision in result { decision.place == place })
      == (grid.has(place) and is_borderline(grid.volume(place), image, cell))
  }

  // No volume gives two.
  claim every j in 0..result.size {
    every i in 0..j { result[i].place != result[j].place }
  }

  // Each verdict agrees with the counting rule, and its reason is true.
  claim every decision in result {
    grid.has(decision.place)
      and decision.verdict.is_true_of(grid.volume(decision.place), image, cell)
  }

  home = grid.home(cell)
  first_slice = cell.map(run => run.slice).min() else panic("a cell has a pixel")

  // Deeper layers reject the cell for its first slice, so they need none of its runs.
  first_layer = grid.layers.find(first_slice, first_slice)
  in_first_layer = cell.filter(run => grid.layers.find(run.slice, run.slice) == first_layer)
  searched = RejectionRuns(grid, in_first_layer)
  var decisions = List<Decision>()
  places = places_met(grid, cell)
  for index, place in places {
    invariant every decision in decisions {
      grid.has(decision.place)
        and is_borderline(grid.volume(decision.place), image, cell)
        and decision.verdict.is_true_of(grid.volume(decision.place), image, cell)
    }

    invariant every decision in decisions { places[..index].has(decision.place) }
    invariant every j in 0..decisions.size {
      every i in 0..j { decisions[i].place != decisions[j].place }
    }

    invariant every done in places[..index] {
      if is_borderline(grid.volume(done), image, cell) {
        any decision in decisions { decision.place == done }
      }
    }

    volume = grid.volume(place)
    if place == home {
      remarks = Closeness.all.filter(way => cell.any(run => is_close(way, volume, image, run)))
      if not remarks.is_empty() {
        decisions.push(Decision { place, verdict: :counted(remarks) })
      }
    } else if first_slice < volume.slices.first {
      decisions.push(Decision { place, verdict: :rejected(:appears_earlier(first_slice)) })
    } else {
      runs = searched.at(grid, place)
      reason = line_rejection(volume, runs)
      prove every run in runs { cell.has(run) }
      prove reason.is_true_of(volume, cell)
      decisions.push(Decision { place, verdict: :rejected(reason) })
    }
  }

  decisions
}

spec fn is_met(grid: Grid, place: Place, runs: [Run]) -> Bool {
  grid.has(place) and any run in runs { grid.volume(place).meets(run) }
}

fn places_met(grid: Grid, cell: [Run]) -> List<Place> {
  claim every place: Place { result.has(place) == is_met(grid, place, cell) }
  claim every j in 0..result.size {
    every i in 0..j { result[i] != result[j] }
  }

  var places = Set<Place>()
  for index, run in cell {
    layer = grid.layers.find(run.slice, run.slice) else continue
    row = grid.rows.find(run.y, run.y) else continue
    (start, end) = grid.columns.overlapping(run.left, run.right)
    for column in start..end {
      invariant every place: Place {
        places.has(place)
          == (is_met(grid, place, cell[..index])
            or (place.layer == layer and place.row == row and start <= place.column < column))
      }

      _ = places.add(Place { layer, row, column })
    }
  }

  places.keys().sorted_by(place => (place.layer, place.row, place.column))
}

fn is_close(way: Closeness, volume: Volume, image: Image, run: Run) -> Bool {
  match way {
    :top_edge => volume.meets(run) and run.y == volume.ys.first
    :right_edge => volume.meets(run) and run.right >= volume.xs.last
    :goes_deeper => run.slice > volume.slices.last
    :top_slice => run.slice == 1
    :image_edge => reaches_edge(image, run)
  }
}

fn reaches_edge(image: Image, run: Run) -> Bool {
  run.left == 0 or run.y == 0 or run.right == image.width - 1 or run.y == image.height - 1
}

// Whether the cell may go on above the stack or past its sides, and so belong to tissue outside it.
pub fn may_be_cut_off(image: Image, cell: [Run]) -> Bool {
  // It agrees with the remarks.
  claim every volume: Volume {
    result
      == (comes_close(:top_slice, volume, image, cell)
        or comes_close(:image_edge, volume, image, cell))
  }

  cell.any(run => run.slice == 1 or reaches_edge(image, run))
}

fn line_rejection(volume: Volume, runs: [Run]) -> Rejection {
  proved require every run in runs { volume.slices.first <= run.slice <= volume.slices.last }
  proved require any run in runs { volume.forbids(run) }
  claim result is not :appears_earlier(_) and result.is_true_of(volume, runs)

  for index, part in LinePart.all {
    invariant every tried in LinePart.all[..index] {
      every run in runs { contact(tried, volume, run) is none }
    }

    for run in runs {
      if contact(part, volume, run) is some(x) {
        return :touches(part, Pixel { x, y: run.y, slice: run.slice })
      }
    }
  }

  lobe = runs.first_where(run => volume.forbids(run)) else panic("the grid rejected the cell")
  :lobe_beyond(Pixel { x: lobe.left, y: lobe.y, slice: lobe.slice })
}

// Returns the x at which the run first touches this part of the line.
fn contact(part: LinePart, volume: Volume, run: Run) -> Int? {
  claim if result is some(x) {
    run.left <= x <= run.right and part.passes_through(volume, x, run.y)
  }

  claim if part.passes_through(volume, run.left, run.y) { result is not none }

  left = volume.xs.first - 1
  right = volume.xs.last
  bottom = volume.ys.last + 1
  (is_level, from, to) = match part {
    :left_edge => (volume.ys.first <= run.y < bottom, left, left)
    :bottom_edge => (run.y == bottom, left, right)
    :upward_extension => (run.y < volume.ys.first, left, left)
    :downward_extension => (run.y > bottom, right, right)
  }

  if is_level and run.left <= to and run.right >= from { max(run.left, from) } else { none }
}

pub fn Verdict.reason(self) -> Text {
  match self {
    :counted(remarks) => remarks.map(remark => remark.text).join("; ")
    :rejected(:appears_earlier(slice)) => "first appears in slice {slice}, above these slices"
    :rejected(:touches(part, pixel)) => "touches the forbidden line's {part.text} at {pixel.text()}"
    :rejected(:lobe_beyond(pixel)) => "has a lobe beyond the forbidden line, at {pixel.text()}"
  }
}

fn Pixel.text(self) -> Text { "({@x}, {@y}) in slice {@slice}" }
