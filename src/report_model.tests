// The report that the plain models expect for a crowd, with one space between columns.
import ./crowds { Crowd, image }
import ./decision_model { is_counted, pixels_of }
import ./decisions { Pixel }
import ./doubt_model { doubtful_pairs }
import ./frame { Volume }
import ./link_model { model_labels, pixel_set, shared_pixels }
import ./links { Linking }
import ./pixels { MinArea }
import ./review { Doubt }
import ./specimen { Outline }
import ./speck_model { speck_marks }

data PlainCell { names: List<Text>, pixels: List<Pixel> }

// `asked` is none for a run with neither --overlap nor --rulings.
pub fn lines(crowd: Crowd, asked: Linking?, min_pixels: MinArea?) -> List<Text> {
  linking = asked else Linking {}
  outlines = crowd.outlines()
  is_speck = speck_marks(outlines, linking, min_pixels else 1)
  specks = List
    .filled_by(outlines.size, index => index)
    .filter(index => is_speck[index])
    .map(index => outlines[index])
  volumes = crowd.volumes()
  cells = plain_cells(outlines, linking, is_speck)
  links = link_lines(outlines, linking, is_speck, min_pixels else 1)
  counted = cells.count(cell => volumes.any(((_, volume)) => is_counted(volume, cell.pixels)))
  sizes = "{outlines.size} outlines, {cells.size.with_noun("cell", "cells")}"
  var summary: List<Text> = [
    "{sizes}, {counted} counted, {links.size.with_noun("link", "links")} to review",
  ]

  decided = decision_lines(cells, volumes)
  cut_off = decided.count(line => {
    line.contains("is in slice 1, with no slice above") or line.contains("by the image's edge")
  })

  if cut_off > 0 {
    summary.push(
      "Densities may be too high. Counted cells in slice 1 or at the image's edge: {cut_off}"
    )
  }

  var speck_section = List<Text>()
  if min_pixels is not none {
    summary[0].add(", {specks.size} {if specks.size == 1 { "speck" } else { "specks" }} left out")
    rows = specks.map(speck => "{speck.name()} {pixel_set(speck.runs).size}")
    speck_section = section("Specks", "outline pixels", rows)
  }

  var ruling_section = List<Text>()
  if asked is not none {
    ruling_section = section("Rulings", "first second ruling", ruling_lines(outlines, linking))
  }

  summary
    + section(
      "Counts per volume",
      "volume x y slices cells um3 cells_per_mm3",
      count_lines(cells, volumes),
    )
    + section("Cells", "cell counted_in outlines", cell_lines(cells, volumes))
    + section("Borderline decisions", "cell volume decision reason", decided)
    + section("Ambiguous links", "first second shared_pixels treated_as reason", links)
    + speck_section
    + ruling_section
}

fn ruling_lines(outlines: [Outline], linking: Linking) -> List<Text> {
  var rows = List<Text>()
  for i, first in outlines {
    for j, second in outlines {
      ruling = linking.rulings.get((i, j)) else continue
      rows.push("{first.name()} {second.name()} {if ruling is :join { "join" } else { "cut" }}")
    }
  }

  rows
}

fn section(title: Str, header: Str, rows: [Text]) -> List<Text> {
  top: List<Text> = ["", title, if rows.is_empty() { "none" } else { header }]
  top + rows
}

fn plain_cells(outlines: [Outline], linking: Linking, is_speck: [Bool]) -> List<PlainCell> {
  labels = model_labels(outlines, linking)
  var cells = List.filled(outlines.size, PlainCell { names: [], pixels: [] })
  for index, outline in outlines {
    if is_speck[index] { continue }
    cells[labels[index]].names.push(outline.name())
    cells[labels[index]].pixels.append(pixels_of(outline.runs))
  }

  cells.filter(cell => not cell.names.is_empty())
}

fn count_lines(cells: [PlainCell], volumes: [(Text, Volume)]) -> List<Text> {
  var rows = List<Text>(), total = 0, total_voxels = 0
  for (name, volume) in volumes {
    count = cells.count(cell => is_counted(volume, cell.pixels))
    var voxels = 1
    for span in [volume.xs, volume.ys, volume.slices] { voxels *= span.last + 1 - span.first }
    rows.push("{name} {volume.xs} {volume.ys} {volume.slices} {measures(count, voxels)}")
    total += count
    total_voxels += voxels
  }

  rows.push("total {measures(total, total_voxels)}")
  rows
}

fn measures(count: Int, voxels: Int) -> Text {
  um3 = F64(voxels) * image.pixel_um.powi(2) * image.slice_um
  density = F64(count) / um3 * 1000.0.powi(3)
  decimals = max(6 - density.floor().to_fixed(0).size, 0)
  "{count} {um3} {density.to_fixed(decimals).to_float() else panic("it was just printed")}"
}

fn cell_lines(cells: [PlainCell], volumes: [(Text, Volume)]) -> List<Text> {
  cells.map(cell => {
    homes = volumes.filter(((_, volume)) => is_counted(volume, cell.pixels))
    home: Text = if homes.is_empty() { "-" } else { homes.map(((name, _)) => name).join(" ") }
    "{cell.names[0]} {home} {cell.names.join(" ")}"
  })
}

fn decision_lines(cells: [PlainCell], volumes: [(Text, Volume)]) -> List<Text> {
  var rows = List<Text>()
  for cell in cells {
    for (name, volume) in volumes {
      (outcome, reason) = decision_model.decision(volume, image, cell.pixels) else continue
      rows.push("{cell.names[0]} {name} {outcome} {reason}")
    }
  }

  rows
}

fn link_lines(
  outlines: [Outline],
  linking: Linking,
  is_speck: [Bool],
  min_pixels: MinArea,
) -> List<Text> {
  labels = model_labels(outlines, linking)
  pairs = doubtful_pairs(outlines, linking, min_pixels)
  pairs.filter(((i, j, _)) => not is_speck[i] and not is_speck[j]).map(((i, j, doubts)) => {
    shared = shared_pixels(outlines[i], outlines[j])
    treated_as = if labels[i] == labels[j] { "one cell" } else { "two cells" }
    reasons = doubts.map(wording).join("; ")
    "{outlines[i].name()} {outlines[j].name()} {shared} {treated_as} {reasons}"
  })
}

table wording(doubt: Doubt) -> Str {
  :split     => "the first overlaps several outlines below"
  :merge     => "the second overlaps several outlines above"
  :slight    => "they share less than half of the smaller one"
  :gap       => "may be one cell with a slice missing"
  :duplicate => "may be one cell traced twice"
  :shortfall => "may be one cell with too little overlap"
}
