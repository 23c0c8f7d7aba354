// Reads and checks the file of traced outlines.
import json { Json }
import ./axis { Length }
import ./input { Invalid }
import ./pixels { Point, Run }

// From a picometer to a meter, so that no volume rounds to zero or overflows.
pub type Micrometers = F64 where 0.000001 <= it <= 1000000.0, "must be from 0.000001 to 1000000"

// An id is valid if it passes three tests:
// - It isn't only spaces. That's tested as it's read, since only its place in the file can name it.
// - It has no unprintable character. The report's tables drop or replace those, so two outlines
//   could be shown as one name.
// - No other outline in its slice has it.
// The last two are each a `Fault` of the outline.
type Id = Text where not is_only_spaces(it), "can't be blank"

// A tab or a line break isn't a space, but an unprintable character.
fn is_only_spaces(id: Str) -> Bool { id.is_blank() and first_unprintable(id) is none }

fn first_unprintable(id: Str) -> Char? { id.chars.first_where(char => char.is_unsafe_to_print()) }

type Points = List<Point> where it.size > 0, "needs at least one point"

// Pixels are numbered from 0, and slices from 1.
pub data Image {
  width: Length,
  height: Length,
  slices: Length,
  pixel_um: Micrometers,
  slice_um: Micrometers,
}

pub spec fn Image.holds(self, run: Run) -> Bool {
  run.right < @width and run.y < @height and 1 <= run.slice <= @slices
}

data Tracing { id: Id, slice: Length, points: Points }
data TracingFile is Json { image: Image, outlines: List<Tracing> }

pub data Outline { id: Text, slice: Length, runs: List<Run> }

pub fn Outline.name(self) -> Text { "{@id}@{@slice}" }

// The outlines are sorted by slice and then by id, so their order in the file changes nothing.
pub type Specimen { pub readonly image: Image, pub readonly outlines: List<Outline> }
  claim is_sorted_by_slice(@outlines)
  // Each outline has a pixel, and all of its pixels are in its own slice and inside the image.
  claim every outline in @outlines { outline.lies_in(@image) }

pub spec fn is_sorted_by_slice(outlines: [Outline]) -> Bool {
  every j in 0..outlines.size {
    every i in 0..j { outlines[i].slice <= outlines[j].slice }
  }
}

pub spec fn Outline.lies_in(self, image: Image) -> Bool {
  @runs.size > 0 and every run in @runs { run.slice == @slice and image.holds(run) }
}

pub fn parse(source: [u8]) -> Specimen {
  file = json.decode_strict<TracingFile>(source) catch e { fail Invalid { message: "{e}" } }
  Specimen.of(file)
}

// Whether every point is inside the image, and every id is valid.
spec fn is_valid(tracings: [Tracing], image: Image) -> Bool {
  every j, tracing in tracings {
    tracing.slice <= image.slices
      and not tracing.id.is_blank()
      and first_unprintable(tracing.id) is none
      and (every point in tracing.points { point.0 < image.width and point.1 < image.height })
      and every i in 0..j {
        tracings[i].slice != tracing.slice or tracings[i].id != tracing.id
      }
  }
}

spec fn Outline.is_filled_from(self, tracing: Tracing) -> Bool {
  @id == tracing.id
    and @slice == tracing.slice
    and @runs == pixels.fill(tracing.slice, tracing.points)
}

fn Specimen.of(file: TracingFile) -> Specimen {
  claim succeeds == is_valid(file.outlines, file.image)

  // Each of the file's outlines is kept, and none is added.
  claim if succeeds {
    identical(result.image, file.image)
      and result.outlines.size == file.outlines.size
      and every tracing in file.outlines {
        any outline in result.outlines { outline.is_filled_from(tracing) }
      }
  }

  var outlines = List<Outline>(), seen = Set<(Int, Text)>()
  for index, tracing in file.outlines {
    invariant is_valid(file.outlines[..index], file.image)
    invariant outlines.size == index
    invariant every i in 0..index { outlines[i].is_filled_from(file.outlines[i]) }
    invariant every outline in outlines { outline.lies_in(file.image) }
    invariant every i in 0..index { seen.has((file.outlines[i].slice, file.outlines[i].id)) }
    invariant every name in seen {
      any i in 0..index {
        name.0 == file.outlines[i].slice and name.1 == file.outlines[i].id
      }
    }

    is_repeat = not seen.add((tracing.slice, tracing.id))
    if tracing.fault(file.image, is_repeat) is some(fault) {
      fail Invalid { message: fault.message(tracing, file.image) }
    }

    runs = pixels.fill(tracing.slice, tracing.points)
    outlines.push(Outline { id: tracing.id, slice: tracing.slice, runs })
  }

  outlines.sort_by(outline => (outline.slice, outline.id[..]))
  Specimen { image: file.image, outlines }
}

// Why a well-formed outline is refused.
type Fault = unprintable_id(Char) | past_last_slice | outside(Point) | repeated_id

fn Tracing.fault(self, image: Image, is_repeat: Bool) -> Fault? {
  if first_unprintable(@id) is some(char) { return :unprintable_id(char) }
  if @slice > image.slices { return :past_last_slice }
  if @points.first_where(((x, y)) => x >= image.width or y >= image.height) is some(point) {
    return :outside(point)
  }

  if is_repeat { :repeated_id } else { none }
}

fn Fault.message(self, tracing: Tracing, image: Image) -> Text {
  outline = "outline {tracing.id}@{tracing.slice}"
  match self {
    :unprintable_id(char) => {
      code = "U+{Int(char).hex(4).upper_ascii()}"
      "an id in slice {tracing.slice} has {code}, which the report can't print: {tracing.id}"
    }
    :past_last_slice => "{outline}: the image's last slice is {image.slices}"
    :outside((x, y)) => {
      corner = "({image.width - 1}, {image.height - 1})"
      "{outline}: ({x}, {y}) is outside the image, which ends at {corner}"
    }
    :repeated_id => "{outline}: another outline in that slice has the same id"
  }
}
