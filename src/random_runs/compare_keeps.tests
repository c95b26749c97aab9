// Random runs of `keep`, compared with the plain model.
import random
import /src/model/nodes { Model, Wish, languages, names }
import /src/network { Network }
import ./agreement { expect_agreement, expect_edit, expect_keep }
import ./draws { pick, random_forms, sources }

// One string is reworded, translated and kept over and over, on nodes that are often apart. Returns
// all the lines that were printed on the way.
fn compare_keeps(seed: Int) -> Set<Text> {
  var printed = Set<Text>()
  var rng = random.new(seed), net = Network(names, seed)
  var model = Model { known: List.filled(3, Set<Int>()) }
  expect_edit(edit model, edit net, 0, Wish {
    verb: :add,
    label: "a",
    key: "a",
    source: sources[0],
  })

  for _ in 0..150 {
    (node, peer) = (rng.below(3), rng.below(3))
    if rng.below(4) == 0 {
      net.sync(node, peer)
      model.sync(node, peer)
    }

    // Most rewordings are between the first two sources, so that most wordings still fit.
    source = pick(edit rng, if rng.below(4) == 0 { sources[..] } else { sources[..2] })
    language = pick(edit rng, languages)
    versions = model.about(node, 0, [:add, :reword]).map(i => copy model.events[i])
    forms = random_forms(edit rng, versions.last()?.source else source, language)
    wish = Wish { verb: :translate, label: "a", source, language, forms }
    match rng.below(10) {
      0 | 1 => expect_edit(edit model, edit net, node, Wish { ..wish, verb: :reword })
      2 => expect_edit(edit model, edit net, node, wish)
      3 => expect_edit(edit model, edit net, node, Wish { ..wish, verb: :approve })
      4 | 5 => {
        expect_edit(edit model, edit net, node, wish)
        expect_edit(edit model, edit net, node, Wish { ..wish, verb: :approve })
      }
      else => {
        number = rng.choice(versions.last_items(4))?.number else 1
        printed.add(expect_keep(edit model, edit net, node, "a", number))
      }
    }

    printed.extend(expect_agreement(model, net, node))
  }

  printed
}

test "the nodes keep what the model does" (seed: Int) { _ = compare_keeps(seed) }

test "the runs reach every kind of line that keep can print" {
  printed = [1, 2, 3].flat_map(seed => compare_keeps(seed).keys())
  kinds = ["kept in ja\n", "kept in de, ja, pl", "nothing to keep", "no single", "no string"]
  expect kinds.filter(kind => not printed.any(line => line.contains(kind))) == []
}
