// Reads and checks the file of traced outlines.
import json { Json }
import ./axis { Length }
import ./pixels { Point, Run }

// From a picometer to a meter, so that no volume rounds to zero or overflows.
pub type Micrometers = F64 where 0.000001 <= it <= 1000000.0, "must be from 0.000001 to 1000000"

type Id = Text where not it.is_blank(), "can't be blank"
type Points = List<Point> where it.size > 0, "needs at least one point"

// Pixels are numbered from 0, and slices from 1.
pub data Image {
  width: Length,
  height: Length,
  slices: Length,
  pixel_um: Micrometers,
  slice_um: Micrometers,
}

data Tracing { id: Id, slice: Length, points: Points }
data TracingFile is Json { image: Image, outlines: List<Tracing> }

pub data Outline { id: Text, slice: Length, runs: List<Run> }

pub fn Outline.name(self) -> Text { "{@id}@{@slice}" }

// The outlines are sorted by slice and then by id, so their order in the file changes nothing.
pub data Specimen { image: Image, outlines: List<Outline> }

pub data Invalid { message: Text }

pub fn parse(source: [u8]) -> Specimen {
  file = json.decode_strict<TracingFile>(source) catch e { fail Invalid { message: "{e}" } }
  var outlines = List<Outline>(), seen = Set<(Int, Text)>()
  for tracing in file.outlines {
    if problem_with(tracing, file.image) is some(problem) { refuse(tracing, problem) }
    if not seen.add((tracing.slice, tracing.id)) {
      refuse(tracing, "another outline in that slice has the same id")
    }

    runs = pixels.fill(tracing.slice, tracing.points)
    outlines.push(Outline { id: tracing.id, slice: tracing.slice, runs })
  }

  outlines.sort_by(outline => (outline.slice, outline.id[..]))
  Specimen { image: file.image, outlines }
}

fn problem_with(tracing: Tracing, image: Image) -> Text? {
  if tracing.slice > image.slices { return "the image's last slice is {image.slices}" }
  (x, y) = try tracing.points.first_where(((x, y)) => x >= image.width or y >= image.height)
  "({x}, {y}) is outside the image, which ends at ({image.width - 1}, {image.height - 1})"
}

fn refuse(tracing: Tracing, problem: Str) {
  fail Invalid { message: "outline {tracing.id}@{tracing.slice}: {problem}" }
}
