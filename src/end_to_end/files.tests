// The input files that the tests in this folder give to the command.

pub const tissue: [u8] = embed "../../examples/tissue.json"

pub fn stack_of(slices: Int, outlines: [Text], side: Int = 20) -> Text {
  image = "\"width\": {side}, \"height\": {side}, \"pixel_um\": 1, \"slice_um\": 1"
  "\{\"image\": \{{image}, \"slices\": {slices}}, \"outlines\": [{outlines.join(", ")}]}"
}

pub fn polygon(id: Str, slice: Int, points: [(Int, Int)]) -> Text {
  pairs = points.map(((x, y)) => "[{x}, {y}]").join(", ")
  "\{\"id\": \"{id}\", \"slice\": {slice}, \"points\": [{pairs}]}"
}

// An outline that's a rectangle, from one corner to the other.
pub fn box(id: Str, slice: Int, from: (Int, Int), to: (Int, Int)) -> Text {
  polygon(id, slice, [from, (to.0, from.1), to, (from.0, to.1)])
}

pub fn dot(id: Str, slice: Int, at: (Int, Int)) -> Text { box(id, slice, at, at) }

pub fn fork() -> List<Text> {
  [box("top", 2, (2, 2), (12, 6)), box("left", 3, (2, 2), (5, 6)), box("right", 3, (9, 2), (12, 6))]
}
