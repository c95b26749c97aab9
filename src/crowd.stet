// Volunteers and developers who act at random, each going by what their own node has.
import random
import ./drafts { Memory }
import ./edits { Edit, Request }
import ./history { is_removed, open_keys, source_of }
import ./node { Node }
import ./shipping { open_wordings }
import ./wording { Language, Name, SourceForms, Version }

pub const languages: List<Language> = [
  Language { code: "de", plural_forms: ["one", "other"] },
  Language { code: "ja", plural_forms: ["other"] },
  Language { code: "pl", plural_forms: ["one", "few", "many"] },
]

const verbs: List<Text> = ["Open", "Close", "Delete", "Share", "Print", "Copy", "Restore"]
const nouns: List<Text> = ["file", "folder", "window", "tab", "bookmark", "photo", "message"]
const endings: List<Text> = ["", "…", " now", ` from {place}`, ` for {user}`]

// `step` makes each new key and wording different from the others.
pub fn random_request(edit rng: random.Rng, node: Node, step: Int) -> Request {
  project = node.replica.project
  histories = project.histories
  if histories.is_empty() or rng.below(100) < 4 {
    return :add(new_key(step), source_forms(edit rng))
  }

  history = histories.value_at(rng.below(histories.size))
  if is_removed(history) { return :add(new_key(step), source_forms(edit rng)) }

  source = source_of(history)
  language = languages[rng.below(languages.size)]
  wanted: Edit = match rng.below(100) {
    0 => :remove
    1..=3 => :rename(new_key(step))
    4..=8 => :reword(source_forms(edit rng))
    9..=18 if Memory(project, language).drafts_for(source).first() is some(draft) =>
      :translate(language, draft.wording.forms)
    else => match rng.choice(open_wordings(history, source, language)) {
      some(wording) if rng.below(4) > 0 => :approve(language, wording.forms)
      else => :translate(language, pseudo_translation(source, language, "{node.name}#{step}"))
    }
  }

  :change(open_keys(history)[0], wanted)
}

fn new_key(step: Int) -> Name { "menu.{step}" }

fn source_forms(edit rng: random.Rng) -> SourceForms {
  (verb, noun, ending) = (pick(edit rng, verbs), pick(edit rng, nouns), pick(edit rng, endings))
  if rng.below(3) > 0 { return ["{verb} {noun}{ending}"] }
  ["{verb} \{n} {noun}{ending}", "{verb} \{n} {noun}s{ending}"]
}

fn pick(edit rng: random.Rng, words: [Text]) -> Text { words[rng.below(words.size)] }

// Every form is signed, so that forms from different translations would stand out in a catalog.
fn pseudo_translation(source: Version, language: Language, signature: Str) -> List<Text> {
  if source.forms.size == 1 { return ["[{language.code} {signature}] {source.forms[0]}"] }
  language.plural_forms.map(form => {
    "[{language.code} {signature}] {source.forms[if form == "one" { 0 } else { 1 }]}"
  })
}
