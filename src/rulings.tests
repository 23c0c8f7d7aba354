import ./sketches { rectangle }

fn read_rulings(source: Str) -> List<(Size, Size, Ruling)> {
  outlines = [
    rectangle("b", 2, (0, 0), (1, 1)),
    rectangle("n@1", 2, (0, 0), (1, 1)),
    rectangle("a", 10, (0, 0), (1, 1)),
  ]

  parse(source, outlines).map((pair, ruling) => (pair.0, pair.1, ruling))
}

fn refusal(source: Str) -> Text {
  _ = read_rulings(source) catch e { return e.message }
  "accepted"
}

test "either list may be empty or left out" {
  expect read_rulings(each("\{}", `{"join": []}`, `{"join": [], "cut": []}`)) == []
  expect read_rulings(`{"cut": [["b@2", "n@1@2"]]}`) == [(0, 1, :cut)]
}

test "order changes nothing, and a repeat counts once" {
  source = each(
    `{"join": [["b@2", "a@10"], ["n@1@2", "a@10"]]}`,
    `{"join": [["a@10", "n@1@2"], ["a@10", "b@2"], ["b@2", "a@10"], ["a@10", "b@2"]]}`,
  )

  expect read_rulings(source) == [(0, 2, :join), (1, 2, :join)]
}

test "a name has to match an outline exactly" {
  name = each("b@3", "b@02", "b@+2", "b", "b@", "B@2", " b@2", "n@1", "n@2", "")
  message = refusal(`{"join": [["a@10", "NAME"]]}`.replace("NAME", name))
  expect message.ends_with("]: no outline is named {name}")
}

test "a faulty ruling is refused, with its names" {
  expect refusal(`{"cut": [["b@2", "b@2"]]}`)
    == "rulings: cut [b@2, b@2]: an outline can't be paired with itself"
  expect refusal(`{"cut": [["b@2", "a@10"]], "join": [["a@10", "b@2"]]}`)
    == "rulings: cut [a@10, b@2]: the pair is both joined and cut"
  expect refusal(`{"join": [["b@2"]]}`) == "rulings: join [b@2]: a ruling needs two names"
  expect refusal(`{"join": [["b@2", "a@10", "n@1@2"]]}`)
    == "rulings: join [a@10, b@2, n@1@2]: a ruling needs two names"
}

test "the same fault is reported in any order" {
  expect refusal(`{"join": [["x@1", "y@1"], ["z@1", "b@2"]]}`)
    == refusal(`{"join": [["b@2", "z@1"], ["y@1", "x@1"]]}`)
}

test "a malformed file is refused" {
  source = each(
    "",
    "[]",
    "null",
    "\{} \{}",
    `{"joins": []}`,
    `{"join": null}`,
    `{"join": [], "join": []}`,
    `{"join": ["b@2", "a@10"]}`,
    `{"join": [[]]}`,
    `{"cut": [["b@2", 3]]}`,
    `{"cut": {}}`,
  )

  expect refusal(source).starts_with("rulings: ")
}
