// Finds which outlines share pixels, by sorting their runs and sweeping along each row.
import ./pixels { Coordinate, Run }
import ./specimen { Outline }

type OwnedRun { y: Coordinate, left: Coordinate, right: Coordinate, outline: Size }
  claim @left <= @right

// Whether the outlines have a pixel at the same x and y.
pub spec fn share_a_pixel(a: Outline, b: Outline) -> Bool {
  any run in a.runs {
    any other in b.runs {
      run.y == other.y and run.left <= other.right and other.left <= run.right
    }
  }
}

// Counts the pixels that each outline in `start..next` shares with each later one before `end`.
pub fn shared_among(
  outlines: [Outline],
  start: Size,
  next: Size,
  end: Size,
) -> Map<(Size, Size), Int> {
  proved require end <= outlines.size
  claim every pair, _ in result {
    start <= pair.0 < next
      and pair.0 <= pair.1 < end
      and share_a_pixel(outlines[pair.0], outlines[pair.1])
  }

  claim every lower in start..end {
    every upper in start..min(lower, next) {
      if share_a_pixel(outlines[upper], outlines[lower]) { result.has((upper, lower)) }
    }
  }

  shared_by_pair(sorted_runs(outlines, start, end), next)
}

spec fn OwnedRun.is_copy_of(self, run: Run) -> Bool {
  @y == run.y and @left == run.left and @right == run.right
}

spec fn OwnedRun.meets(self, other: OwnedRun) -> Bool {
  @y == other.y and @left <= other.right and other.left <= @right
}

spec fn is_in_reading_order(runs: [OwnedRun]) -> Bool {
  every j in 0..runs.size {
    every i in 0..j {
      runs[i].y < runs[j].y or (runs[i].y == runs[j].y and runs[i].left <= runs[j].left)
    }
  }
}

fn owners(a: OwnedRun, b: OwnedRun) -> (Size, Size) {
  (min(a.outline, b.outline), max(a.outline, b.outline))
}

fn sorted_runs(outlines: [Outline], start: Size, end: Size) -> List<OwnedRun> {
  proved require end <= outlines.size
  claim is_in_reading_order(result)
  claim every owned in result {
    start <= owned.outline < end
      and any run in outlines[owned.outline].runs { owned.is_copy_of(run) }
  }

  claim every i in start..end {
    every run in outlines[i].runs {
      any owned in result { owned.outline == i and owned.is_copy_of(run) }
    }
  }

  var runs = List<OwnedRun>()
  for outline in start..end {
    invariant every owned in runs {
      start <= owned.outline < end
        and any run in outlines[owned.outline].runs { owned.is_copy_of(run) }
    }

    invariant every i in start..outline {
      every run in outlines[i].runs {
        any owned in runs { owned.outline == i and owned.is_copy_of(run) }
      }
    }

    for run in outlines[outline].runs {
      runs.push(OwnedRun { y: run.y, left: run.left, right: run.right, outline })
    }
  }

  runs.sort_by_int(run => run.y * (pixels.max_coordinate + 1) + run.left)
  runs
}

// Whether the pair's outlines have runs that meet.
spec fn is_meeting(runs: [OwnedRun], pair: (Size, Size)) -> Bool {
  any a in runs {
    any b in runs { a.outline == pair.0 and b.outline == pair.1 and a.meets(b) }
  }
}

// Whether `shared` has an entry for these two runs' outlines, if it needs one.
spec fn is_noted(shared: Map<(Size, Size), Int>, a: OwnedRun, b: OwnedRun, next: Size) -> Bool {
  if a.meets(b) and owners(a, b).0 < next { shared.has(owners(a, b)) }
}

// Sweeps along each row. It leaves out the pairs whose upper outline is `next` or later, which are
// found with their own slice.
fn shared_by_pair(runs: [OwnedRun], next: Size) -> Map<(Size, Size), Int> {
  proved require is_in_reading_order(runs)
  claim every pair, _ in result { pair.0 < next and is_meeting(runs, pair) }
  claim every j in 0..runs.size {
    every i in 0..j { is_noted(result, runs[i], runs[j], next) }
  }

  var shared = Map<(Size, Size), Int>()
  for index, run in runs {
    invariant every pair, _ in shared { pair.0 < next and is_meeting(runs, pair) }
    invariant every j in 0..runs.size {
      every i in 0..min(j, index) { is_noted(shared, runs[i], runs[j], next) }
    }

    for offset, other in runs[index + 1..] {
      invariant every pair, _ in shared { pair.0 < next and is_meeting(runs, pair) }
      invariant every j in 0..runs.size {
        every i in 0..min(j, index) { is_noted(shared, runs[i], runs[j], next) }
      }

      invariant every j in index + 1..index + 1 + offset { is_noted(shared, run, runs[j], next) }

      if other.y != run.y or other.left > run.right { break }
      pair = owners(run, other)
      if pair.0 < next {
        shared.get_or_insert(pair, 0) += min(run.right, other.right) - other.left + 1
      }
    }
  }

  shared
}
