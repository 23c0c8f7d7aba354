// The input files that the tests in this folder give to the command.

pub const tissue: [u8] = embed "../../examples/tissue.json"

pub fn stack_of(slices: Int, outlines: [Text], side: Int = 20) -> Text {
  image = "\"width\": {side}, \"height\": {side}, \"pixel_um\": 1, \"slice_um\": 1"
  "\{\"image\": \{{image}, \"slices\": {slices}}, \"outlines\": [{outlines.join(", ")}]}"
}

// An outline that's a rectangle, from one corner to the other.
pub fn box(id: Str, slice: Int, from: (Int, Int), to: (Int, Int)) -> Text {
  points = "[{from.0}, {from.1}], [{to.0}, {from.1}], [{to.0}, {to.1}], [{from.0}, {to.1}]"
  "\{\"id\": \"{id}\", \"slice\": {slice}, \"points\": [{points}]}"
}

pub fn dot(id: Str, slice: Int, at: (Int, Int)) -> Text { box(id, slice, at, at) }

pub fn fork() -> List<Text> {
  [box("top", 2, (2, 2), (12, 6)), box("left", 3, (2, 2), (5, 6)), box("right", 3, (9, 2), (12, 6))]
}
