// Random runs of `template`, `import`, `review` and `export`, compared with the plain model.
import random
import /src/intake { Outcome, Purpose, Receipt }
import /src/model/files { Entry, take_entry, take_template }
import /src/model/nodes { Language, Model, keys, languages, names }
import /src/network { Network }
import /src/po
import /src/po_reader
import ./agreement { expect_agreement, expect_keep, real_language }
import ./draws { pick, random_file }

fn real_entry(entry: Entry) -> po.Entry {
  po.Entry { key: entry.key, source: entry.source, forms: entry.forms, is_fuzzy: entry.is_fuzzy }
}

// Takes in a file that's written in this language, and returns what became of its entries.
fn expect_intake(
  edit model: Model,
  edit net: Network,
  node: Int,
  purpose: Purpose,
  language: Language,
  entries: [Entry],
) -> List<Outcome> {
  expected = match purpose {
    :template(prunes) => take_template(edit model, node, entries, prunes)
    :translations(_) =>
      entries.map(entry => take_entry(edit model, node, :translate, language, entry))
    :approvals(_) => entries.map(entry => take_entry(edit model, node, :approve, language, entry))
  }

  var receipt = Receipt {}
  intake.take_in(edit net, node, purpose, entries.map(entry => real_entry(entry)), edit receipt)
  expect receipt.outcomes.map(outcome => outcome.name) == expected.map(outcome => outcome.name)
  receipt.outcomes
}

fn expect_export(model: Model, net: Network, node: Int, language: Language) {
  shipping = keys.filter_map(key => {
    current = model.last(node, try model.holder(node, key), [:add, :reword])
    po.Entry { key, source: current.source, forms: try model.winner(node, current, language) }
  })

  exported = po.export(net.node(node).replica.project, real_language(language), "0")
  expect po_reader.parse(exported).entries == shipping
}

// Any node may take in any of the last few files, for any purpose. Returns the kinds of outcome.
fn compare_files(seed: Int) -> Set<Outcome> {
  var rng = random.new(seed), net = Network(names, seed)
  var model = Model { known: List.filled(3, Set<Int>()) }
  var files = List<(Language, List<Entry>)>(), reached = Set<Outcome>()
  for step in 0..120 {
    (node, peer) = (rng.below(3), rng.below(3))
    if rng.below(5) == 0 {
      net.sync(node, peer)
      model.sync(node, peer)
    }

    if step % 4 == 0 {
      written_in = pick(edit rng, languages)
      files.push((written_in, random_file(edit rng, model, peer, written_in)))
    }

    (language, entries) = pick(edit rng, files.last_items(5))
    purposes: List<Purpose> = [
      :template(rng.below(2) == 0),
      :translations(real_language(language)),
      :approvals(real_language(language)),
    ]
    for purpose in purposes {
      if rng.below(2) == 0 { continue }
      reached.extend(expect_intake(edit model, edit net, node, purpose, language, entries))
    }

    _ = expect_keep(edit model, edit net, node, pick(edit rng, keys), 1 + rng.below(3))
    _ = expect_agreement(model, net, node)
    expect_export(model, net, node, language)
  }

  reached
}

test "the nodes take in and export files as the model does" (seed: Int) { _ = compare_files(seed) }

test "the runs with files reach every outcome" {
  expect Set.of([1, 2, 3].flat_map(seed => compare_files(seed).keys())) == Set.of(Outcome.all)
}
