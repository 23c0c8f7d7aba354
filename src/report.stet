// Puts a census into words and tables.
import unicode
import ./census { Census }
import ./decisions
import ./frame { Volume }
import ./grid { Place }
import ./pixels
import ./review { Ambiguity }
import ./specimen { Image }

const um3_per_mm3 = 1000000000.0

pub table Section | title: Str {
  counts          | "Counts per volume"
  cells           | "Cells"
  decisions       | "Borderline decisions"
  links           | "Ambiguous links"
  specks          | "Specks"
  rulings         | "Rulings"
}

pub fn text(census: Census, lists_specks: Bool, lists_rulings: Bool) -> Text {
  var report = "{summary(census, lists_specks)}\n"
  cut_off = census.cut_off_count()
  if cut_off > 0 {
    report.add("Densities may be too high. ")
    report.add("Counted cells in slice 1 or at the image's edge: {cut_off.with_commas()}\n")
  }

  for section in Section.all {
    if section is :specks and not lists_specks { continue }
    if section is :rulings and not lists_rulings { continue }
    rows = section.rows(census)
    body = if rows.size == 1 { "none\n" } else { unicode.format_table(rows, section.alignments()) }
    report.add("\n{section.title}\n{body}")
  }

  report
}

// The first row is the header.
fn Section.rows(self, census: Census) -> List<List<Text>> {
  match self {
    :counts => count_rows(census)
    :cells => cell_rows(census)
    :decisions => decision_rows(census)
    :links => link_rows(census)
    :specks => speck_rows(census)
    :rulings => ruling_rows(census)
  }
}

fn Section.alignments(self) -> List<unicode.Align> {
  if self is :counts { [:left, :left, :left, :left, :right, :right, :right] } else { [] }
}

fn summary(census: Census, lists_specks: Bool) -> Text {
  outlines = census.specimen.outlines.size.with_noun("outline", "outlines")
  cells = census.cells.size.with_noun("cell", "cells")
  links = census.ambiguities.size.with_noun("link", "links")
  counted = census.totals.values().sum().with_commas()
  var line = "{outlines}, {cells}, {counted} counted, {links} to review"
  if lists_specks {
    line.add(", {census.specks.size.with_noun("speck", "specks")} left out")
  }

  line
}

fn count_rows(census: Census) -> List<List<Text>> {
  var rows: List<List<Text>> = [["volume", "x", "y", "slices", "cells", "um3", "cells_per_mm3"]]
  var total_um3 = 0.0
  for layer in 0..census.grid.layers.spans.size {
    for row in 0..census.grid.rows.spans.size {
      for column in 0..census.grid.columns.spans.size {
        place = Place { layer, row, column }
        volume = census.grid.volume(place)
        um3 = cubic_micrometers(volume, census.specimen.image)
        total_um3 += um3
        position: List<Text> = [place.name(), "{volume.xs}", "{volume.ys}", "{volume.slices}"]
        rows.push(position + measures(census.totals.get(place) else 0, um3))
      }
    }
  }

  label: List<Text> = ["total", "", "", ""]
  rows.push(label + measures(census.totals.values().sum(), total_um3))
  rows
}

fn cell_rows(census: Census) -> List<List<Text>> {
  var rows: List<List<Text>> = [["cell", "counted_in", "outlines"]]
  for cell in census.cells {
    home = census.grid.home(cell.runs)?.name() else "-"
    outlines = cell.outlines.map(index => census.specimen.outlines[index].name())
    rows.push([census.name_of(cell), home, outlines.join(" ")])
  }

  rows
}

fn decision_rows(census: Census) -> List<List<Text>> {
  var rows: List<List<Text>> = [["cell", "volume", "decision", "reason"]]
  for cell in census.cells {
    for decision in decisions.borderline(census.grid, census.specimen.image, cell.runs) {
      outcome = if decision.verdict is :counted(_) { "counted" } else { "rejected" }
      rows.push([census.name_of(cell), decision.place.name(), outcome, decision.verdict.reason()])
    }
  }

  rows
}

fn link_rows(census: Census) -> List<List<Text>> {
  var rows: List<List<Text>> = [["first", "second", "shared_pixels", "treated_as", "reason"]]
  for Ambiguity { overlap, doubts } in census.ambiguities {
    rows.push([
      census.specimen.outlines[overlap.upper].name(),
      census.specimen.outlines[overlap.lower].name(),
      "{overlap.shared_pixels}",
      if overlap.is_link { "one cell" } else { "two cells" },
      doubts.map(doubt => doubt.text).join("; "),
    ])
  }

  rows
}

fn speck_rows(census: Census) -> List<List<Text>> {
  var rows: List<List<Text>> = [["outline", "pixels"]]
  for index in census.specks {
    outline = census.specimen.outlines[index]
    rows.push([outline.name(), "{pixels.area(outline.runs)}"])
  }

  rows
}

fn ruling_rows(census: Census) -> List<List<Text>> {
  var rows: List<List<Text>> = [["first", "second", "ruling"]]
  outlines = census.specimen.outlines
  for entry in census.rulings.entry_list().sorted_by(entry => entry.key) {
    (first, second) = entry.key
    rows.push([outlines[first].name(), outlines[second].name(), entry.value.name])
  }

  rows
}

fn cubic_micrometers(volume: Volume, image: Image) -> F64 {
  area = F64(volume.xs.size() * volume.ys.size()) * image.pixel_um * image.pixel_um
  area * F64(volume.slices.size()) * image.slice_um
}

fn measures(cells: Int, um3: F64) -> List<Text> {
  ["{cells}", rounded(um3), rounded(F64(cells) / um3 * um3_per_mm3)]
}

// Keeps all of the whole part, and enough decimals for six significant digits.
fn rounded(number: F64) -> Text {
  if number == 0.0 { return "0" }
  magnitude = number.log10().floor().to_int() else panic("sizes and densities are finite")
  if magnitude >= 5 { return number.to_fixed(0) }
  var digits = number.to_fixed(5 - magnitude)
  while digits.ends_with("0") { _ = digits.pop() }
  digits.trim_suffix(".")
}

expect rounded(100.0) == "100"
expect rounded(2.0 / 3.0) == "0.666667"
expect rounded(1234567.8) == "1234568"
expect rounded(99999.99) == "100000"
expect rounded(0.000000000000000001) == "0.000000000000000001"
