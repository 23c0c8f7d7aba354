import ./sketches { image }

fn columns(across: Spacing) -> Text {
  grid = Layout { across, down: Spacing {}, depth: Spacing {} }.grid(image) catch e {
    return e.message
  }

  grid.columns.spans.map(span => "{span}").join(" ")
}

expect columns(Spacing {}) == "0-11"
expect columns(Spacing { size: 50 }) == "0-11"
expect columns(Spacing { size: 5 }) == "0-4 5-9 10-11"
expect columns(Spacing { range: Span { first: 3, last: 8 } }) == "3-8"
expect columns(Spacing { range: Span { first: 1, last: 11 }, size: 2, step: 5 }) == "1-2 6-7 11"

expect columns(Spacing { range: Span { first: 3, last: 12 } })
  == "--x 3-12 is outside the image, which has 0-11"

expect columns(Spacing { size: 5, step: 4 })
  == "--step is less than the frame's size, so frames would overlap"
