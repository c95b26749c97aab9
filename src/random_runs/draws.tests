// Draws the edits and files that a random run gives to both the nodes and the plain model.
import random
import /src/model/files { Entry }
import /src/model/nodes { Language, Model, Verb, Wish, forms_needed, keys, languages }

// The only placeholder in braces is {n}, and each printf one is a word. The last six can't be
// used.
pub const sources: List<List<Text>> = [
  ["Open file"],
  ["Quit"],
  [`Open {n}`],
  ["Open file", "Open files"],
  [`Open {n} file`, `Open {n} files`],
  [`Close {n} file`, `Close {n} files`],
  ["Open %s %d"],
  ["Open %d file", "Open %1$d files"],
  ["Open file\n"],
  ["\nOpen file", "Open files"],
  ["A file", "%d files"],
  ["A file", `{n} files`],
  [" "],
  ["Open", "\u{2060}"],
  ["Open\u{4}file"],
]

pub fn pick<T: Copy + Owned>(edit rng: random.Rng, choices: [T]) -> T {
  choices[rng.below(choices.size)]
}

// The forms come from one of two translations, and each says which form it is. Most fit the source.
pub fn random_forms(edit rng: random.Rng, source: [Text], language: Language) -> List<Text> {
  count = if rng.below(12) == 0 { 1 + rng.below(3) } else { forms_needed(source, language) }
  placeholder =
    source[0].words().filter(word => word[0] is '{' | '%').map(word => " {word}").join("")
  translation = pick(edit rng, ["x", "y"])
  ending = if source[0].ends_with("\n") { "\n" } else { "" }
  var forms = List.filled_by(count, i => "{translation}{i}{placeholder}{ending}")
  if rng.below(6) == 0 {
    i = rng.below(count)
    blank = pick(edit rng, [" ", "\u{200B}", "\u{7} \u{2060}"])
    forms[i] = pick(edit rng, ["x{i}{placeholder}", "y{i}", "y{i} \{n}", "\n{forms[i]}", blank])
  } else if rng.below(8) == 0 {
    i = rng.below(count)
    printf = pick(edit rng, ["%d %s", "%2$d %1$s", "%2$d %s", "%1$d", "%1$d %1$d", "%d %", "%% %d"])
    forms[i] = pick(edit rng, ["{forms[i]} {printf}", "y{i} {printf}"])
  } else if rng.below(20) == 0 {
    i = rng.below(count)
    forms[i] = "{pick(edit rng, ["\u{0}", "\u{4}"])}{forms[i]}"
  }

  forms
}

// The verbs are weighted, so that strings live long enough to be translated and approved.
pub fn random_wish(edit rng: random.Rng, model: Model, node: Int) -> Wish {
  verb = Verb.all[rng.weighted([2.0, 2.0, 3.0, 0.5, 12.0, 4.0, 12.0]) else panic("it has weights")]
  labels = model.labels(node)
  (label, key) = (pick(edit rng, labels.keys() + ["a", "b"]), pick(edit rng, keys))
  (source, language) = (pick(edit rng, sources), pick(edit rng, languages))
  original = match labels.get(label) {
    some(string) => copy model.last(node, string, [:add, :reword]).source
    none => copy source
  }

  forms = random_forms(edit rng, original, language)
  Wish { verb, label, key, source, language, forms, draft_number: 1 + rng.below(3) }
}

// An entry mostly has the text that its key, or another key, has on this node.
pub fn random_file(
  edit rng: random.Rng,
  model: Model,
  node: Int,
  language: Language,
) -> List<Entry> {
  var entries = List<Entry>()
  for key in keys {
    if rng.below(4) == 0 { continue }
    source: List<Text> = match model.holder(node, pick(edit rng, [key, pick(edit rng, keys)])) {
      some(string) if rng.below(4) > 0 => model.last(node, string, [:add, :reword]).source
      else => pick(edit rng, sources)
    }

    var forms = random_forms(edit rng, source, language)
    if rng.below(10) == 0 { forms[0] = "" }
    entries.push(Entry { key, source, forms, is_fuzzy: rng.below(10) == 0 })
  }

  rng.shuffle(edit entries)
  entries
}
