// Compares the nodes with the plain model in src/model/, on random runs.
import random
import ./catalog { catalog }
import ./drafts { Memory }
import ./driver
import ./edits { Refusal, Request }
import ./history { source_of }
import ./intake { Outcome, Purpose, Receipt }
import ./model/files { Entry, take_entry, take_template }
import ./model/nodes { Language, Model, Verb, Wish, forms_needed, keys, languages, names }
import ./model/release { release_lines }
import ./network { Conditions, Network }
import ./offers { Offers }
import ./po
import ./po_reader
import ./project { Project }
import ./report
import ./script { Line, Script }
import ./shipping { open_wordings }
import ./wording

// The only placeholder in braces is {n}, and each printf one is a word. The last six can't be
// used.
const sources: List<List<Text>> = [
  ["Open file"],
  ["Quit"],
  [`Open {n}`],
  ["Open file", "Open files"],
  [`Open {n} file`, `Open {n} files`],
  [`Close {n} file`, `Close {n} files`],
  ["Open %s %d"],
  ["Open %d file", "Open %1$d files"],
  ["Open file\n"],
  ["\nOpen file", "Open files"],
  ["A file", "%d files"],
  ["A file", `{n} files`],
  [" "],
  ["Open", "\u{2060}"],
  ["Open\u{4}file"],
]

fn real_language(language: Language) -> wording.Language {
  wording.Language { code: language.code, plural_forms: language.plural_forms }
}

const real_languages = languages.map(language => real_language(language))

// Returns the release's lines.
fn expect_agreement(model: Model, net: Network, node: Int) -> List<Text> {
  project = net.node(node).replica.project
  for language in languages {
    real = real_language(language)
    var shipping = List<(Text, List<Text>)>()
    for key in keys {
      expect (model.holder(node, key) is none) == (project.holder(key) is none)
      current = model.last(node, model.holder(node, key) else continue, [:add, :reword])
      if model.winner(node, current, language) is some(forms) { shipping.push((key, forms)) }

      facts = project.history(project.holder(key) else panic("it has a holder"))
      source = source_of(facts)
      expect source.forms == current.source
      open =
        model.unseen_by_each_other(model.answers(node, current, language, [:translate, :approve]))
      expect Set.of(open_wordings(facts, source, real).map(each => copy each.forms))
        == Set.of(open.map(i => copy model.events[i].forms))
    }

    expect catalog(project, real).map(entry => (copy entry.key, copy entry.wording.forms))
      == shipping
  }

  lines = release_lines(model, node)
  expect report.release(project, real_languages).text == lines.map(line => "{line}\n").join("")
  lines
}

// To adopt is to translate with a draft's forms. Here that's a draft which is on offer right now.
fn Wish.request(self, project: Project) -> Request {
  language = real_language(@language)
  match @verb {
    :add => :add(@key, @source)
    :reword => :change(@label, :reword(@source))
    :rename => :change(@label, :rename(@key))
    :remove => :change(@label, :remove)
    :translate => :change(@label, :translate(language, @forms))
    :adopt => {
      history = project.history(project.find(@label) else fail Refusal.no_such_string)
      offered = Memory(project, language).drafts_for(source_of(history))
      draft = offered.get(@draft_number - 1) else fail Refusal.no_such_draft
      :change(@label, :translate(language, draft.wording.forms))
    }
    :approve => :change(@label, :approve(language, @forms))
  }
}

fn Wish.perform(self, edit net: Network, node: Int) {
  _ = net.perform(node, @request(net.node(node).replica.project))
}

fn expect_edit(edit model: Model, edit net: Network, node: Int, wish: Wish) {
  if model.ask(node, wish) {
    wish.perform(edit net, node)
  } else {
    expect wish.perform(edit net, node) fails Refusal(_)
  }
}

// Returns what's printed.
fn expect_keep(edit model: Model, edit net: Network, node: Int, label: Str, number: Size) -> Text {
  var offers = Offers()
  line = Line { number: 1, step: :on(node, :keep(label, number)) }
  script = Script { nodes: names, languages: real_languages }
  printed = driver.run_line(edit net, edit offers, script, line)
  expect printed == "line 1: {model.keep(node, label, number)}\n"
  printed
}

fn pick<T: Copy + Owned>(edit rng: random.Rng, choices: [T]) -> T {
  choices[rng.below(choices.size)]
}

// The forms come from one of two translations, and each says which form it is. Most fit the source.
fn random_forms(edit rng: random.Rng, source: [Text], language: Language) -> List<Text> {
  count = if rng.below(12) == 0 { 1 + rng.below(3) } else { forms_needed(source, language) }
  placeholder =
    source[0].words().filter(word => word[0] is '{' | '%').map(word => " {word}").join("")
  translation = pick(edit rng, ["x", "y"])
  ending = if source[0].ends_with("\n") { "\n" } else { "" }
  var forms = List.filled_by(count, i => "{translation}{i}{placeholder}{ending}")
  if rng.below(6) == 0 {
    i = rng.below(count)
    blank = pick(edit rng, [" ", "\u{200B}", "\u{7} \u{2060}"])
    forms[i] = pick(edit rng, ["x{i}{placeholder}", "y{i}", "y{i} \{n}", "\n{forms[i]}", blank])
  } else if rng.below(8) == 0 {
    i = rng.below(count)
    printf = pick(edit rng, ["%d %s", "%2$d %1$s", "%2$d %s", "%1$d", "%1$d %1$d", "%d %", "%% %d"])
    forms[i] = pick(edit rng, ["{forms[i]} {printf}", "y{i} {printf}"])
  } else if rng.below(20) == 0 {
    i = rng.below(count)
    forms[i] = "{pick(edit rng, ["\u{0}", "\u{4}"])}{forms[i]}"
  }

  forms
}

// The verbs are weighted, so that strings live long enough to be translated and approved.
fn Model.random_wish(self, edit rng: random.Rng, node: Int) -> Wish {
  verb = Verb.all[rng.weighted([2.0, 2.0, 3.0, 0.5, 12.0, 4.0, 12.0]) else panic("it has weights")]
  labels = @labels(node)
  (label, key) = (pick(edit rng, labels.keys() + ["a", "b"]), pick(edit rng, keys))
  (source, language) = (pick(edit rng, sources), pick(edit rng, languages))
  original = match labels.get(label) {
    some(string) => copy @last(node, string, [:add, :reword]).source
    none => copy source
  }

  forms = random_forms(edit rng, original, language)
  Wish { verb, label, key, source, language, forms, draft_number: 1 + rng.below(3) }
}

// Returns all the lines that the model printed on the way.
fn compare_run(seed: Int) -> Set<Text> {
  var printed = Set<Text>()
  var rng = random.new(seed), net = Network(names, seed)
  var model = Model { known: List.filled(3, Set<Int>()) }
  net.conditions.batch = 2
  for _ in 0..300 {
    node = rng.below(3)
    if rng.below(10) == 0 {
      peer = rng.below(3)
      net.sync(node, peer)
      model.sync(node, peer)
    } else if rng.below(20) == 0 {
      net.crash(node)
      net.restart(node)
    } else {
      wish = model.random_wish(edit rng, node)
      expect_edit(edit model, edit net, node, wish)
    }

    printed.extend(expect_agreement(model, net, node))
  }

  net.conditions = Conditions { loss: 40, duplicates: 20, delay: 5, crashes: 20, batch: 7 }
  net.settle()
  for (a, b) in [(0, 1), (1, 2), (0, 1)] { model.sync(a, b) }
  for node in 0..3 { printed.extend(expect_agreement(model, net, node)) }
  printed
}

test "the nodes refuse, ship and print what the model does" (seed: Int) { _ = compare_run(seed) }

test "the runs reach every kind of line that a release can have" {
  printed = [1, 2, 3, 4, 5, 6].flat_map(seed => compare_run(seed).keys())
  kinds = [
    "left out",
    "also worded",
    "also renamed",
    "a = ",
    "a[other] = ",
    "b[many] = ",
    "stale ",
    "was removed",
    "competing de",
    "awaiting review",
    "untranslated",
    ": ships",
    "approved earlier",
    ": not approved",
    "by ann, ",
    "draft 3",
    "; not approved",
    "; approved earlier",
    "it needs",
    "placeholders don't match",
    "line breaks don't match",
  ]
  expect kinds.filter(kind => not printed.any(line => line.contains(kind))) == []
}

// An entry mostly has the text that its key, or another key, has on this node.
fn Model.random_file(self, edit rng: random.Rng, node: Int, language: Language) -> List<Entry> {
  var entries = List<Entry>()
  for key in keys {
    if rng.below(4) == 0 { continue }
    source: List<Text> = match @holder(node, pick(edit rng, [key, pick(edit rng, keys)])) {
      some(string) if rng.below(4) > 0 => @last(node, string, [:add, :reword]).source
      else => pick(edit rng, sources)
    }

    var forms = random_forms(edit rng, source, language)
    if rng.below(10) == 0 { forms[0] = "" }
    entries.push(Entry { key, source, forms, is_fuzzy: rng.below(10) == 0 })
  }

  rng.shuffle(edit entries)
  entries
}

fn expect_export(model: Model, net: Network, node: Int, language: Language) {
  shipping = keys.filter_map(key => {
    current = model.last(node, try model.holder(node, key), [:add, :reword])
    po.Entry { key, source: current.source, forms: try model.winner(node, current, language) }
  })

  exported = po.export(net.node(node).replica.project, real_language(language), "0")
  expect po_reader.parse(exported).entries == shipping
}

fn real_entry(entry: Entry) -> po.Entry {
  po.Entry { key: entry.key, source: entry.source, forms: entry.forms, is_fuzzy: entry.is_fuzzy }
}

// Any node may take in any of the last few files, for any purpose. Returns the kinds of outcome.
fn compare_files(seed: Int) -> Set<Outcome> {
  var rng = random.new(seed), net = Network(names, seed)
  var model = Model { known: List.filled(3, Set<Int>()) }
  var files = List<(Language, List<Entry>)>(), reached = Set<Outcome>()
  for step in 0..120 {
    (node, peer) = (rng.below(3), rng.below(3))
    if rng.below(5) == 0 {
      net.sync(node, peer)
      model.sync(node, peer)
    }

    if step % 4 == 0 {
      written_in = pick(edit rng, languages)
      files.push((written_in, model.random_file(edit rng, peer, written_in)))
    }

    (language, entries) = pick(edit rng, files.last_items(5))
    purposes: List<Purpose> = [
      :template(rng.below(2) == 0),
      :translations(real_language(language)),
      :approvals(real_language(language)),
    ]
    for purpose in purposes {
      if rng.below(2) == 0 { continue }
      expected = match purpose {
        :template(prunes) => take_template(edit model, node, entries, prunes)
        :translations(_) =>
          entries.map(entry => take_entry(edit model, node, :translate, language, entry))
        :approvals(_) =>
          entries.map(entry => take_entry(edit model, node, :approve, language, entry))
      }

      var receipt = Receipt {}
      intake.take_in(edit net, node, purpose, entries.map(entry => real_entry(entry)), edit receipt)
      expect receipt.outcomes.map(outcome => outcome.name) == expected.map(outcome => outcome.name)
      reached.extend(receipt.outcomes)
    }

    _ = expect_keep(edit model, edit net, node, pick(edit rng, keys), 1 + rng.below(3))
    _ = expect_agreement(model, net, node)
    expect_export(model, net, node, language)
  }

  reached
}

test "the nodes take in and export files as the model does" (seed: Int) { _ = compare_files(seed) }

test "the runs with files reach every outcome" {
  expect Set.of([1, 2, 3].flat_map(seed => compare_files(seed).keys())) == Set.of(Outcome.all)
}

// One string is reworded, translated and kept over and over, on nodes that are often apart. Returns
// all the lines that were printed on the way.
fn compare_keeps(seed: Int) -> Set<Text> {
  var printed = Set<Text>()
  var rng = random.new(seed), net = Network(names, seed)
  var model = Model { known: List.filled(3, Set<Int>()) }
  expect_edit(edit model, edit net, 0, Wish {
    verb: :add,
    label: "a",
    key: "a",
    source: sources[0],
  })

  for _ in 0..150 {
    (node, peer) = (rng.below(3), rng.below(3))
    if rng.below(4) == 0 {
      net.sync(node, peer)
      model.sync(node, peer)
    }

    // Most rewordings are between the first two sources, so that most wordings still fit.
    source = pick(edit rng, if rng.below(4) == 0 { sources[..] } else { sources[..2] })
    language = pick(edit rng, languages)
    versions = model.about(node, 0, [:add, :reword]).map(i => copy model.events[i])
    forms = random_forms(edit rng, versions.last()?.source else source, language)
    wish = Wish { verb: :translate, label: "a", source, language, forms }
    match rng.below(10) {
      0 | 1 => expect_edit(edit model, edit net, node, Wish { ..wish, verb: :reword })
      2 => expect_edit(edit model, edit net, node, wish)
      3 => expect_edit(edit model, edit net, node, Wish { ..wish, verb: :approve })
      4 | 5 => {
        expect_edit(edit model, edit net, node, wish)
        expect_edit(edit model, edit net, node, Wish { ..wish, verb: :approve })
      }
      else => {
        number = rng.choice(versions.last_items(4))?.number else 1
        printed.add(expect_keep(edit model, edit net, node, "a", number))
      }
    }

    printed.extend(expect_agreement(model, net, node))
  }

  printed
}

test "the nodes keep what the model does" (seed: Int) { _ = compare_keeps(seed) }

test "the runs reach every kind of line that keep can print" {
  printed = [1, 2, 3].flat_map(seed => compare_keeps(seed).keys())
  kinds = ["kept in ja\n", "kept in de, ja, pl", "nothing to keep", "no single", "no string"]
  expect kinds.filter(kind => not printed.any(line => line.contains(kind))) == []
}
