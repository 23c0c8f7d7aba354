// Larger generated specimens, of about 70 outlines. Their cells drift from slice to slice, and now
// and then begin as two tips, miss a slice, are traced twice or run into each other. No two of the
// image's sizes are alike, so that mixing them up shows.
import json { Json }
import random
import ./axis { Length }
import ./frame { Span, Volume }
import ./layout { Layout, Spacing }
import ./link_model { shared_pixels }
import ./links { Linking }
import ./pixels { Point }
import ./rulings { Rulings }
import ./specimen { Image, Outline }

pub const image = Image { width: 48, height: 36, slices: 9, pixel_um: 2.0, slice_um: 3.0 }

data Tracing { id: Text, slice: Int, points: List<Point> }
data File is Json { image: Image, outlines: List<Tracing> }

// The tracings are sorted by slice and then by id.
pub type Crowd { tracings: List<Tracing>, pub readonly layout: Layout }

pub fn Crowd.new(seed: Int) -> Crowd {
  var rng = random.new(seed), tracings = List<Tracing>()
  for _ in 0..25 { trace_cell(edit tracings, edit rng) }

  layout = Layout {
    across: spacing(edit rng, 0, image.width - 1),
    down: spacing(edit rng, 0, image.height - 1),
    depth: Spacing { range: range(edit rng, 1, image.slices), size: rng.between(1, 5) },
  }

  Crowd { tracings: tracings.sorted_by(tracing => tracing.slice), layout }
}

fn trace_cell(edit tracings: List<Tracing>, edit rng: random.Rng) {
  var x = rng.below(image.width), y = rng.below(image.height)
  first = rng.between(1, image.slices)
  for slice in first..=min(first + rng.below(4), image.slices) {
    times_traced = if rng.chance(0.15) { 0 } else if rng.chance(0.15) { 2 } else { 1 }
    for _ in 0..times_traced {
      points = scribble(edit rng, x, y)
      add(edit tracings, slice, points)
      if slice == first and first > 1 and rng.chance(0.4) {
        for tip in rng.sample(points, 2) { add(edit tracings, slice - 1, [tip]) }
      }
    }

    x += rng.between(-1, 1)
    y += rng.between(-1, 1)
  }
}

fn add(edit tracings: List<Tracing>, slice: Int, points: [Point]) {
  tracings.push(Tracing { id: "o{tracings.size.zero_pad(3)}", slice, points })
}

fn scribble(edit rng: random.Rng, x: Int, y: Int) -> List<Point> {
  var points = List<Point>()
  for _ in 0..rng.between(1, 8) {
    near_x = (x + rng.between(-4, 4)).clamp(0, image.width - 1)
    near_y = (y + rng.between(-4, 4)).clamp(0, image.height - 1)
    points.push((near_x, near_y))
  }

  points
}

fn spacing(edit rng: random.Rng, first: Int, last: Int) -> Spacing {
  size = rng.between(3, 20)
  gap = if rng.chance(0.5) { 0 } else { rng.between(1, 4) }
  Spacing { range: range(edit rng, first, last), size, step: size + gap }
}

fn range(edit rng: random.Rng, first: Int, last: Int) -> Span? {
  if rng.chance(0.5) { return none }
  Span { first: first + rng.below(4), last: last - rng.below(4) }
}

pub fn Crowd.outlines(self) -> List<Outline> {
  @tracings.map(tracing => Outline {
    id: tracing.id,
    slice: tracing.slice,
    runs: pixels.fill(tracing.slice, tracing.points),
  })
}

// Rules on a fifth of the pairs that overlap, in whatever slices, and on a few that don't. Some of
// the cuts may not hold.
pub fn Crowd.linking(self, seed: Int) -> Linking {
  outlines = @outlines()
  var rng = random.stream(seed, 1), rulings = Rulings()
  for i, upper in outlines {
    for j in i + 1..outlines.size {
      if rng.chance(0.003) or (rng.chance(0.2) and shared_pixels(upper, outlines[j]) > 0) {
        rulings[(i, j)] = if rng.chance(0.4) { :join } else { :cut }
      }
    }
  }

  Linking { min_overlap: if rng.chance(0.3) { 0 } else { rng.between(0, 100) }, rulings }
}

// The crowd as an input file, with its outlines out of order.
pub fn Crowd.file(self) -> Text {
  var outlines = copy @tracings, rng = random.new(0)
  rng.shuffle(edit outlines)
  json.encode(File { image, outlines })
}

// The rulings as a file, with its pairs and their names out of order, and some of them repeated.
pub fn Crowd.rulings_file(self, rulings: Rulings) -> Text {
  var lists = Map<Text, List<List<Text>>>(), rng = random.new(0)
  for (upper, lower), ruling in rulings {
    for _ in 0..rng.between(1, 2) {
      var names = [upper, lower].map(index => "{@tracings[index].id}@{@tracings[index].slice}")
      rng.shuffle(edit names)
      edit pairs = lists.get_or_insert(ruling.name, [])
      pairs.insert(rng.between(0, pairs.size), names)
    }
  }

  json.encode(lists)
}

// The options that ask for the crowd's layout.
pub fn Crowd.options(self) -> Text {
  Layout { across, down, depth } = @layout
  var options = "--frame {given(across.size)}x{given(down.size)} --depth {given(depth.size)}"
  options.add(" --step {given(across.step)}x{given(down.step)}")
  for (name, asked) in [("x", across), ("y", down), ("slices", depth)] {
    if asked.range is some(span) { options.add(" --{name} {span.first}-{span.last}") }
  }

  options
}

fn given(length: Length?) -> Length { length else panic("a crowd's layout gives this length") }

// Each volume that the layout asks for, with its name, worked out without a grid.
pub fn Crowd.volumes(self) -> List<(Text, Volume)> {
  var volumes = List<(Text, Volume)>()
  for d, slices in spans(@layout.depth, Span { first: 1, last: image.slices }) {
    for r, ys in spans(@layout.down, Span { first: 0, last: image.height - 1 }) {
      for c, xs in spans(@layout.across, Span { first: 0, last: image.width - 1 }) {
        volumes.push(("d{d + 1}r{r + 1}c{c + 1}", Volume { xs, ys, slices }))
      }
    }
  }

  volumes
}

fn spans(asked: Spacing, whole: Span) -> List<Span> {
  extent = asked.range else whole
  size = given(asked.size)
  var found = List<Span>()
  for at in extent.first..=extent.last {
    offset = (at - extent.first) % (asked.step else size)
    if offset == size - 1 or (offset < size and at == extent.last) {
      found.push(Span { first: at - offset, last: at })
    }
  }

  found
}
