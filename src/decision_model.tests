// A slow, plain account of what one volume says about one cell, a pixel at a time, from the rules
// in the README and NOTES.md.
import ./decisions { Pixel }
import ./frame { Span, Volume }
import ./pixels { Run }
import ./specimen { Image }

pub fn pixels_of(cell: [Run]) -> List<Pixel> {
  var all = List<Pixel>()
  for run in cell {
    for x in run.left..=run.right { all.push(Pixel { x, y: run.y, slice: run.slice }) }
  }

  all
}

fn has(span: Span, at: Int) -> Bool { span.first <= at <= span.last }

pub fn is_inside(volume: Volume, pixel: Pixel) -> Bool {
  has(volume.xs, pixel.x) and has(volume.ys, pixel.y) and has(volume.slices, pixel.slice)
}

pub fn is_on_line(volume: Volume, pixel: Pixel) -> Bool {
  below = volume.ys.last + 1
  has(volume.slices, pixel.slice)
    and ((pixel.x == volume.xs.first - 1 and pixel.y <= below)
      or (pixel.y == below and has(volume.xs, pixel.x))
      or (pixel.x == volume.xs.last and pixel.y >= below))
}

// Each row has just one part of the line.
fn part_in_row(volume: Volume, y: Int) -> Str {
  if y < volume.ys.first { return "upward extension" }
  if y <= volume.ys.last { return "left edge" }
  if y == volume.ys.last + 1 { "bottom edge" } else { "downward extension" }
}

// A pixel is beyond the line if the line passes to its right.
fn is_beyond_line(volume: Volume, pixel: Pixel) -> Bool {
  any x in pixel.x + 1..=volume.xs.last { is_on_line(volume, Pixel { ..pixel, x }) }
}

fn position(pixel: Pixel) -> Text { "({pixel.x}, {pixel.y}) in slice {pixel.slice}" }

fn objection(volume: Volume, cell: [Pixel]) -> Text? {
  for slice in 1..volume.slices.first {
    if cell.any(pixel => pixel.slice == slice) {
      return "first appears in slice {slice}, above these slices"
    }
  }

  touching = cell.filter(pixel => is_on_line(volume, pixel))
  for part in ["left edge", "bottom edge", "upward extension", "downward extension"] {
    first = touching.first_where(pixel => part_in_row(volume, pixel.y) == part) else continue
    return "touches the forbidden line's {part} at {position(first)}"
  }

  lobe = try cell.first_where(pixel => is_beyond_line(volume, pixel))
  "has a lobe beyond the forbidden line, at {position(lobe)}"
}

fn remarks(volume: Volume, image: Image, cell: [Pixel]) -> List<Text> {
  inside = cell.filter(pixel => is_inside(volume, pixel))
  var found = List<Text>()
  if inside.any(pixel => pixel.y == volume.ys.first) {
    found.push("reaches the accepting top edge")
  }

  if inside.any(pixel => pixel.x == volume.xs.last) {
    found.push("reaches the accepting right edge")
  }

  if not cell.all(pixel => has(volume.slices, pixel.slice)) {
    found.push("first appears here, and goes on below these slices")
  }

  if cell.any(pixel => pixel.slice == 1) {
    found.push("is in slice 1, with no slice above to check")
  }

  if not cell.all(pixel => 0 < pixel.x < image.width - 1 and 0 < pixel.y < image.height - 1) {
    found.push("may be cut off by the image's edge")
  }

  found
}

pub fn is_counted(volume: Volume, cell: [Pixel]) -> Bool {
  cell.any(pixel => is_inside(volume, pixel)) and objection(volume, cell) is none
}

// Returns "counted" or "rejected" and the reason, or none if the volume has nothing to say.
pub fn decision(volume: Volume, image: Image, cell: [Pixel]) -> (Text, Text)? {
  if not cell.any(pixel => is_inside(volume, pixel)) { return none }
  if objection(volume, cell) is some(reason) { return ("rejected", reason) }
  found = remarks(volume, image, cell)
  if found.is_empty() { none } else { ("counted", found.join("; ")) }
}
