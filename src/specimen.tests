import tasks
import unicode

const image = `{"width": 8, "height": 6, "slices": 2, "pixel_um": 0.5, "slice_um": 2}`

fn file_of(outlines: [Str]) -> Text {
  `{"image": ` + image + `, "outlines": [` + outlines.join(",") + "]}"
}

fn refusal(source: Str) -> Text {
  _ = parse(source) catch e { return e.message }
  "accepted"
}

test "outlines are filled and sorted, and an id can be used again in another slice" {
  specimen = parse(file_of([
    `{"id": "a", "slice": 2, "points": [[7, 5]]}`,
    `{"id": "b", "slice": 1, "points": [[0, 0], [2, 0], [2, 2], [0, 2]]}`,
    `{"id": "a", "slice": 1, "points": [[4, 4], [5, 4]]}`,
  ]))

  expect specimen.outlines.map(outline => "{outline.name()} {pixels.area(outline.runs)}")
    == ["a@1 2", "b@1 9", "a@2 1"]
}

test "a bad outline is refused by name or position" {
  expect refusal(file_of([`{"id": "a", "slice": 3, "points": [[0, 0]]}`]))
    == "outline a@3: the image's last slice is 2"
  expect refusal(file_of([`{"id": "a", "slice": 1, "points": [[0, 0], [8, 0]]}`]))
    == "outline a@1: (8, 0) is outside the image, which ends at (7, 5)"
  expect refusal(file_of([`{"id": "a", "slice": 1, "points": [[0, 6]]}`]))
    == "outline a@1: (0, 6) is outside the image, which ends at (7, 5)"

  dot = `{"id": "a", "slice": 1, "points": [[0, 0]]}`
  expect refusal(file_of([dot, dot]))
    == "outline a@1: another outline in that slice has the same id"

  bad = each(
    dot.replace("[0, 0]", ""),
    dot.replace("[0, 0]", "[-1, 0]"),
    dot.replace("[0, 0]", "[0.5, 0]"),
    dot.replace("[0, 0]", "[0, 0, 0]"),
    dot.replace("1", "0"),
    dot.replace(`"a"`, `" "`),
    dot.replace("slice", "slide"),
  )

  expect refusal(file_of([bad])).contains("outlines[0]")
}

fn file_with_id(id: Str) -> Text {
  file_of([`{"id": ID, "slice": 2, "points": [[0, 0]]}`.replace("ID", json.encode(Text(id)))])
}

// All of the report's names are in tables. If those print each id as it is, no two outlines are
// shown under one name, and a name that's copied into a ruling reaches its own outline.
test "an id is accepted just when a table prints it as it is, for every character" {
  set_time_limit(120s)
  var misjudged = List<Text>()
  for code in 0..=0x10FFFF {
    char = Char.of(u32(code)) else continue
    id = "a{char}b"
    is_printed = unicode.format_table([[id]], []) == "{id}\n"
    if (refusal(file_with_id(id)) == "accepted") != is_printed { misjudged.push(code.hex(4)) }
  }

  expect misjudged == []
}

test "an id that can't be printed is refused by its slice and its first such character" {
  for (first, last) in [
    (0x0000, 0x001F),
    (0x007F, 0x009F),
    (0x061C, 0x061C),
    (0x200E, 0x200F),
    (0x2028, 0x202E),
    (0x2066, 0x2069),
    (0x10FE80, 0x10FEFF),
  ] {
    for code in first..=last {
      char = Char.of(u32(code)) else panic("it's a character")
      problem = "has U+{code.hex(4).upper_ascii()}, which the report can't print"
      for id in ["{char}", " {char}", "é{char}\n"] {
        expect refusal(file_with_id(id)) == "an id in slice 2 {problem}: {id}"
      }
    }
  }
}

test "a blank id is refused by its place in the file, before any earlier outline's fault" {
  blank = `{"id": "ID", "slice": 1, "points": [[0, 0]]}`.replace("ID", each("", " ", `\u00a0`))
  earlier = each(
    `{"id": "a", "slice": 1, "points": [[0, 0]]}`,
    `{"id": "a", "slice": 3, "points": [[0, 0]]}`,
    `{"id": "\t", "slice": 1, "points": [[0, 0]]}`,
  )

  expect refusal(file_of([earlier, blank])) == `"outlines[1].id": can't be blank`
}

test "an outline with several faults is refused for its id's characters, its slice or its points" {
  expect refusal(file_of([`{"id": "\t", "slice": 3, "points": [[8, 0]]}`]))
    .starts_with("an id in slice 3 has U+0009")
  expect refusal(file_of([`{"id": "a", "slice": 3, "points": [[8, 0]]}`]))
    == "outline a@3: the image's last slice is 2"

  dot = `{"id": "a", "slice": 1, "points": [[0, 0]]}`
  expect refusal(file_of([dot, dot.replace("[0, 0]", "[8, 0]")])).contains("outside the image")
}

test "a pixel needs a real size" {
  source = file_of([]).replace("0.5", each("0", "-1", "1e300", `"NaN"`))
  expect refusal(source).contains("image.pixel_um")
}

test "damaged input doesn't hang or crash the reader" (position: u16, new_byte: u8?) {
  var input = file_of([`{"id": "a", "slice": 1, "points": [[0, 0], [7, 1], [3, 5]]}`]).into_bytes()
  index = Int(position) % input.size
  if new_byte is some(byte) { input[index] = byte } else { input.truncate(index) }
  _ = tasks.isolated(
    limits: tasks.Limits { cpu: :total(1s), memory: 1 << 28 },
    () => parse(input).outlines.size catch _ { 0 },
  )
}
