// Asks the same of the nodes and of the plain model, and expects the same answer.
import /src/catalog { catalog }
import /src/drafts { Memory }
import /src/driver
import /src/edits { Refusal, Request }
import /src/history { source_of }
import /src/model/nodes { Language, Model, Wish, keys, languages, names }
import /src/model/release { release_lines }
import /src/network { Network }
import /src/offers { Offers }
import /src/project { Project }
import /src/report
import /src/script { Line, Script }
import /src/shipping { open_wordings }
import /src/wording

pub fn real_language(language: Language) -> wording.Language {
  wording.Language { code: language.code, plural_forms: language.plural_forms }
}

const real_languages = languages.map(language => real_language(language))

// Returns the release's lines.
pub fn expect_agreement(model: Model, net: Network, node: Int) -> List<Text> {
  project = net.node(node).replica.project
  for language in languages {
    real = real_language(language)
    var shipping = List<(Text, List<Text>)>()
    for key in keys {
      expect (model.holder(node, key) is none) == (project.holder(key) is none)
      current = model.last(node, model.holder(node, key) else continue, [:add, :reword])
      if model.winner(node, current, language) is some(forms) { shipping.push((key, forms)) }

      facts = project.history(project.holder(key) else panic("it has a holder"))
      source = source_of(facts)
      expect source.forms == current.source
      open =
        model.unseen_by_each_other(model.answers(node, current, language, [:translate, :approve]))
      expect Set.of(open_wordings(facts, source, real).map(each => copy each.forms))
        == Set.of(open.map(i => copy model.events[i].forms))
    }

    expect catalog(project, real).map(entry => (copy entry.key, copy entry.wording.forms))
      == shipping
  }

  lines = release_lines(model, node)
  expect report.release(project, real_languages).text == lines.map(line => "{line}\n").join("")
  lines
}

// Returns what's printed.
pub fn expect_keep(
  edit model: Model,
  edit net: Network,
  node: Int,
  label: Str,
  number: Size,
) -> Text {
  var offers = Offers()
  line = Line { number: 1, step: :on(node, :keep(label, number)) }
  script = Script { nodes: names, languages: real_languages }
  printed = driver.run_line(edit net, edit offers, script, line)
  expect printed == "line 1: {model.keep(node, label, number)}\n"
  printed
}

pub fn expect_edit(edit model: Model, edit net: Network, node: Int, wish: Wish) {
  if model.ask(node, wish) {
    wish.perform(edit net, node)
  } else {
    expect wish.perform(edit net, node) fails Refusal(_)
  }
}

fn Wish.perform(self, edit net: Network, node: Int) {
  _ = net.perform(node, @request(net.node(node).replica.project))
}

// To adopt is to translate with a draft's forms. Here that's a draft which is on offer right now.
fn Wish.request(self, project: Project) -> Request {
  language = real_language(@language)
  match @verb {
    :add => :add(@key, @source)
    :reword => :change(@label, :reword(@source))
    :rename => :change(@label, :rename(@key))
    :remove => :change(@label, :remove)
    :translate => :change(@label, :translate(language, @forms))
    :adopt => {
      history = project.history(project.find(@label) else fail Refusal.no_such_string)
      offered = Memory(project, language).drafts_for(source_of(history))
      draft = offered.get(@draft_number - 1) else fail Refusal.no_such_draft
      :change(@label, :translate(language, draft.wording.forms))
    }
    :approve => :change(@label, :approve(language, @forms))
  }
}
