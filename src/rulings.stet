// Reads and checks the user's answers about which outlines are one cell.
import json { Json }
import ./input { Invalid }
import ./specimen { Outline }

pub type Ruling = join | cut

// Outlines are given by their indexes, with the smaller first.
pub type Rulings = Map<(Size, Size), Ruling>

data RulingFile is Json { join: List<List<Text>> = [], cut: List<List<Text>> = [] }

// One ruling from the file, with its names in alphabetical order.
data Answer { names: List<Text>, ruling: Ruling }

pub spec fn are_about(rulings: Rulings, outlines: [Outline]) -> Bool {
  every pair, _ in rulings { pair.0 < pair.1 < outlines.size }
}

pub fn parse(source: [u8], outlines: [Outline]) -> Rulings {
  claim if succeeds { are_about(result, outlines) }

  file = json.decode_strict<RulingFile>(source) catch e { fail Invalid { message: "rulings: {e}" } }
  joins = file.join.map(names => Answer { names: names.sorted(), ruling: :join })
  cuts = file.cut.map(names => Answer { names: names.sorted(), ruling: :cut })

  // They're sorted so that the file's order can't change which fault or chain is reported.
  resolve(
    (joins + cuts).sorted_by(answer => answer.names[..]),
    outlines.map(outline => outline.name()),
  )
}

spec fn Answer.is_about(self, pair: (Size, Size), names: [Text]) -> Bool {
  pair.0 < pair.1 < names.size
    and @names.size == 2
    and ((@names[0] == names[pair.0] and @names[1] == names[pair.1])
      or (@names[0] == names[pair.1] and @names[1] == names[pair.0]))
}

// Whether each answer has become a ruling on the outlines that it names, and nothing else has.
spec fn match_answers(rulings: Rulings, answers: [Answer], names: [Text]) -> Bool {
  (every answer in answers {
    any pair, ruling in rulings { answer.ruling == ruling and answer.is_about(pair, names) }
  })
    and every pair, ruling in rulings {
      any answer in answers { answer.ruling == ruling and answer.is_about(pair, names) }
    }
}

// `names` are those of the outlines.
fn resolve(answers: [Answer], names: [Text]) -> Rulings {
  claim if succeeds { match_answers(result, answers, names) }

  var indexes = Map<Text, Size>()
  for index, name in names {
    invariant every key, at in indexes { at < names.size and names[at] == key }

    indexes[name] = index
  }

  var rulings = Rulings()
  for done, answer in answers {
    invariant match_answers(rulings, answers[..done], names)

    pair = answer.pair(indexes)
    if rulings.get(pair) is some(earlier) and earlier != answer.ruling {
      fail answer.refusal("the pair is both joined and cut")
    }

    rulings[pair] = answer.ruling
  }

  rulings
}

fn Answer.pair(self, indexes: Map<Text, Size>) -> (Size, Size) {
  [one, other] = @names else fail @refusal("a ruling needs two names")
  a = indexes.get(one) else fail @refusal("no outline is named {one}")
  b = indexes.get(other) else fail @refusal("no outline is named {other}")
  if a == b { fail @refusal("an outline can't be paired with itself") }
  (min(a, b), max(a, b))
}

fn Answer.refusal(self, problem: Str) -> Invalid {
  Invalid { message: "rulings: {@ruling.name} [{@names.join(", ")}]: {problem}" }
}
