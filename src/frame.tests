const volume = Volume {
  xs: Span { first: 2, last: 4 },
  ys: Span { first: 2, last: 3 },
  slices: Span { first: 2, last: 3 },
}

// Draws a slice, with x for a forbidden pixel, o for one inside and . for any other.
fn picture(slice: Coordinate) -> Text {
  var rows = List<Text>()
  for y in 0..6 {
    var row = ""
    for x in 0..7 {
      pixel = Run { slice, y, left: x, right: x }
      row.add(if volume.forbids(pixel) { "x" } else if volume.meets(pixel) { "o" } else { "." })
    }

    rows.push(row)
  }

  rows.join(" ")
}

expect picture(1) == "xxxxxxx xxxxxxx xxxxxxx xxxxxxx xxxxxxx xxxxxxx"
expect picture(each(2, 3)) == "xx..... xx..... xxooo.. xxooo.. xxxxx.. xxxxx.."
expect picture(4) == "....... ....... ....... ....... ....... ......."
