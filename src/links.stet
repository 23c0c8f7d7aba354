// Finds the outlines that overlap, and decides which of those overlaps are links.
import ./pixels { Coordinate }
import ./rulings { Rulings }
import ./specimen { Outline, is_sorted_by_slice }
import ./sweep { share_a_pixel }

pub type Percent = Int where 0 <= it <= 100

// What the user asked of links. `min_overlap` is how much of the smaller outline a link needs.
pub data Linking { min_overlap: Percent = 0, rulings: Rulings = Rulings() }

// Outlines are given by their indexes, and `upper` is the smaller.
pub data Overlap { upper: Size, lower: Size, slices_apart: Int, shared_pixels: Size, is_link: Bool }

// Whether `found` has just the pairs that share a pixel and are at most `reach` slices apart. It
// doesn't say how many pixels they share, or that an outline isn't paired with itself.
pub spec fn lists_overlaps(found: [Overlap], outlines: [Outline], reach: Int) -> Bool {
  (every overlap in found { overlap.is_real(outlines, reach) })
    and has_overlaps_before(found, outlines, reach, outlines.size)
}

pub spec fn Overlap.is_real(self, outlines: [Outline], reach: Int) -> Bool {
  @upper <= @lower < outlines.size
    and @slices_apart == outlines[@lower].slice - outlines[@upper].slice
    and @slices_apart <= reach
    and share_a_pixel(outlines[@upper], outlines[@lower])
}

// Whether no pair is missing whose upper outline comes before `end`.
spec fn has_overlaps_before(found: [Overlap], outlines: [Outline], reach: Int, end: Int) -> Bool {
  every lower in 0..outlines.size {
    every upper in 0..min(lower, end) {
      if outlines[lower].slice - outlines[upper].slice <= reach
          and share_a_pixel(outlines[upper], outlines[lower]) {
        any overlap in found { overlap.upper == upper and overlap.lower == lower }
      }
    }
  }
}

pub spec fn has_no_pair_twice(found: [Overlap]) -> Bool {
  every j in 0..found.size {
    every i in 0..j {
      found[i].upper != found[j].upper or found[i].lower != found[j].lower
    }
  }
}

// The linking rule, for outlines that share a pixel. It believes the overlap's `shared_pixels`.
spec fn Linking.calls_for_link(self, overlap: Overlap, outlines: [Outline]) -> Bool {
  upper = outlines.get(overlap.upper) else return false
  lower = outlines.get(overlap.lower) else return false
  ruling = @rulings.get((overlap.upper, overlap.lower))
  shares_enough =
    100 * overlap.shared_pixels >= @min_overlap * min(pixel_count(upper), pixel_count(lower))
  lower.slice == upper.slice + 1 and ruling != :cut and (ruling == :join or shares_enough)
}

pub spec fn Linking.decides(self, found: [Overlap], outlines: [Outline]) -> Bool {
  every overlap in found { overlap.is_link == @calls_for_link(overlap, outlines) }
}

pub spec fn pixel_count(outline: Outline) -> Int {
  outline.runs.sum(run => run.right - run.left + 1)
}

fn Linking.accepts(self, pair: (Size, Size), shared_pixels: Size, smaller_area: Int) -> Bool {
  if @rulings.get(pair) is some(ruling) { return ruling is :join }
  100 * shared_pixels >= @min_overlap * smaller_area
}

// Returns each pair of outlines that share pixels and are at most `reach` slices apart, in order.
pub fn overlaps(
  outlines: [Outline],
  reach: Coordinate,
  linking: Linking = Linking {},
) -> List<Overlap> {
  proved require is_sorted_by_slice(outlines)
  claim lists_overlaps(result, outlines, reach)
  claim has_no_pair_twice(result)
  claim linking.decides(result, outlines)

  // By default, any shared pixel links adjacent slices.
  claim if linking.min_overlap == 0 and linking.rulings.is_empty() {
    every overlap in result { overlap.is_link == (overlap.slices_apart == 1) }
  }

  areas = outlines.map(outline => pixels.area(outline.runs))
  var found = List<Overlap>(), start = 0
  while start < outlines.size {
    invariant every overlap in found { overlap.is_real(outlines, reach) }
    invariant has_overlaps_before(found, outlines, reach, start)
    invariant has_no_pair_twice(found)
    invariant linking.decides(found, outlines)
    invariant every overlap in found { overlap.upper < start }

    slice = outlines[start].slice
    next = outlines.partition_point(outline => outline.slice <= slice)
    end = outlines.partition_point(outline => outline.slice <= slice + reach)
    shared = sweep.shared_among(outlines, start, next, end)
    for (upper, lower), shared_pixels in shared {
      invariant every overlap in found { overlap.is_real(outlines, reach) }
      invariant has_overlaps_before(found, outlines, reach, start)
      invariant has_no_pair_twice(found)
      invariant linking.decides(found, outlines)
      invariant every overlap in found {
        overlap.upper < next and not _rest.has((overlap.upper, overlap.lower))
      }

      invariant every pair, _ in shared {
        _rest.has(pair)
          or any overlap in found { overlap.upper == pair.0 and overlap.lower == pair.1 }
      }

      slices_apart = outlines[lower].slice - slice
      is_link = slices_apart == 1
        and linking.accepts((upper, lower), shared_pixels, min(areas[upper], areas[lower]))
      found.push(Overlap { upper, lower, slices_apart, shared_pixels, is_link })
    }

    start = next
  }

  found.sorted_by(overlap => (overlap.upper, overlap.lower))
}
