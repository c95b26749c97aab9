// Compares the nodes with a plain model, in which every edit remembers all the edits that its
// author had seen, and merging is a union of sets. The model calls none of the program's code.
import random
import ./catalog { catalog }
import ./edits { Refusal, Request }
import ./history { current_source }
import ./network { Conditions, Network }
import ./shipping { open_wordings }
import ./wording { Language, Name, SourceForms }

const names: List<Text> = ["ann", "bo", "cy"]
const keys: List<Name> = ["a", "b"]

const languages: List<Language> = [
  Language { code: "de", plural_forms: ["one", "other"] },
  Language { code: "ja", plural_forms: ["other"] },
  Language { code: "pl", plural_forms: ["one", "few", "many"] },
]

// The only placeholder is {n}. The last two can't be used.
const sources: List<SourceForms> = [
  ["Open file"],
  ["Quit"],
  [`Open {n}`],
  ["Open file", "Open files"],
  [`Open {n} file`, `Open {n} files`],
  [`Close {n} file`, `Close {n} files`],
  ["A file", `{n} files`],
  [" "],
]

type Verb = add | reword | rename | remove | translate | approve

// What someone asks of their node. Each verb reads only some of the fields.
data Wish {
  verb: Verb,
  key: Name,
  new_key: Name,
  source: SourceForms,
  language: Language,
  forms: List<Text>,
}

// `string` is the position of the event that added it. `number` and `source` are its version.
data Event {
  verb: Verb,
  order: (Int, Int),
  seen: Set<Int>,
  string: Int,
  key: Text = "",
  number: Int = 0,
  source: List<Text> = [],
  language: Text = "",
  forms: List<Text> = [],
}

data Model { events: List<Event> = [], known: List<Set<Int>> }

fn Model.about(self, node: Int, string: Int, verbs: [Verb]) -> List<Int> {
  @known[node].keys()
    .filter(i => @events[i].string == string and verbs.has(@events[i].verb))
    .sorted_by(i => @events[i].order)
}

fn Model.last(self, node: Int, string: Int, verbs: [Verb]) -> Event {
  @events[@about(node, string, verbs).last() else panic("it was added")]
}

fn Model.holder(self, node: Int, key: Str) -> Int? {
  @known[node].keys()
    .filter(i => @events[i].verb == :add and @about(node, i, [:remove]).is_empty())
    .filter(i => @last(node, i, [:add, :rename]).key == key)
    .max_by(i => @last(node, i, [:add, :rename]).order)
}

// The events in a language that are about the same version as `version` is.
fn Model.answers(self, node: Int, version: Event, language: Language, verbs: [Verb]) -> List<Int> {
  @about(node, version.string, verbs).filter(i => {
    event = @events[i]
    event.number == version.number
      and event.source == version.source
      and event.language == language.code
  })
}

fn Model.unseen_by_each_other(self, among: [Int]) -> List<Int> {
  among.filter(i => not among.any(other => @events[other].seen.has(i)))
}

fn forms_needed(source: [Text], language: Language) -> Int {
  if source.size == 2 { language.plural_forms.size } else { 1 }
}

fn are_like(forms: [Text], original: Str) -> Bool {
  forms.all(form => form != " " and form.count(`{n}`) == original.count(`{n}`))
}

// Returns false if the edit is refused.
fn Model.ask(edit self, node: Int, wish: Wish) -> Bool {
  Wish { verb, key, new_key, source, language, forms } = wish
  order = (1 + (@known[node].map(i => @events[i].order.0).max() else 0), node)
  holder = @holder(node, key)
  if (verb == :add) != (holder is none) { return false }
  if verb is :add | :reword and not are_like(source, source[0]) { return false }

  string = holder else @events.size
  var event = Event { verb, order, seen: @known[node], string }
  match verb {
    :add => event = Event { ..event, key, number: 1, source }
    :reword => {
      versions = @about(node, string, [:add, :reword])
      same = @unseen_by_each_other(versions).last_where(i => @events[i].source == source)
      highest = versions.map(i => @events[i].number).max() else panic("it was added")
      event.number = if same is some(i) { @events[i].number } else { highest + 1 }
      event.source = source
    }
    :rename => {
      if new_key != key and @holder(node, new_key) is not none { return false }
      event.key = new_key
    }
    :remove => {}
    :translate | :approve => {
      current = @last(node, string, [:add, :reword])
      if forms.size != forms_needed(current.source, language) { return false }
      if not are_like(forms, current.source[0]) { return false }
      is_written =
        @answers(node, current, language, [:translate]).any(i => @events[i].forms == forms)
      if verb == :approve and not is_written { return false }
      event = Event {
        ..event,
        number: current.number,
        source: current.source,
        language: language.code,
        forms,
      }
    }
  }

  @known[node].add(@events.size)
  @events.push(event)
  true
}

fn Model.sync(edit self, a: Int, b: Int) {
  both = @known[a].union(@known[b])
  @known[a] = both
  @known[b] = both
}

fn expect_agreement(model: Model, net: Network, node: Int) {
  project = net.node(node).replica.project
  for language in languages {
    var shipping = List<(Text, List<Text>)>()
    for key in keys {
      expect (model.holder(node, key) is none) == (project.holder(key) is none)
      current = model.last(node, model.holder(node, key) else continue, [:add, :reword])
      if model.answers(node, current, language, [:approve]).last() is some(i) {
        shipping.push((key, model.events[i].forms))
      }

      facts = project.history(project.holder(key) else panic("it has a holder"))
      source = current_source(facts) else panic("it has a source")
      expect source.forms == current.source
      open =
        model.unseen_by_each_other(model.answers(node, current, language, [:translate, :approve]))
      expect Set.of(open_wordings(facts, source, language).map(each => copy each.forms))
        == Set.of(open.map(i => copy model.events[i].forms))
    }

    expect catalog(project, language).map(entry => (copy entry.key, copy entry.wording.forms))
      == shipping
  }
}

fn Wish.request(self) -> Request {
  match @verb {
    :add => :add(@key, @source)
    :reword => :change(@key, :reword(@source))
    :rename => :change(@key, :rename(@new_key))
    :remove => :change(@key, :remove)
    :translate => :change(@key, :translate(@language, @forms))
    :approve => :change(@key, :approve(@language, @forms))
  }
}

fn pick<T: Copy + Owned>(edit rng: random.Rng, choices: [T]) -> T {
  choices[rng.below(choices.size)]
}

// The forms come from one of two translations, and each says which form it is. Most fit the source.
fn random_forms(edit rng: random.Rng, source: [Text], language: Language) -> List<Text> {
  count = if rng.below(12) == 0 { 1 + rng.below(3) } else { forms_needed(source, language) }
  placeholder = if source[0].contains(`{n}`) { ` {n}` } else { "" }
  translation = pick(edit rng, ["x", "y"])
  var forms = List.filled_by(count, i => "{translation}{i}{placeholder}")
  if rng.below(6) == 0 {
    i = rng.below(count)
    forms[i] = pick(edit rng, ["x{i}{placeholder}", "y{i}", "y{i} \{n}", " "])
  }

  forms
}

// The verbs are weighted, so that strings live long enough to be translated and approved.
fn Model.random_wish(self, edit rng: random.Rng, node: Int) -> Wish {
  verb = Verb.all[rng.weighted([4.0, 2.0, 2.0, 0.5, 12.0, 12.0]) else panic("it has weights")]
  (key, new_key) = (pick(edit rng, keys), pick(edit rng, keys))
  (source, language) = (pick(edit rng, sources), pick(edit rng, languages))
  original = match @holder(node, key) {
    some(string) => copy @last(node, string, [:add, :reword]).source
    none => copy source
  }

  Wish { verb, key, new_key, source, language, forms: random_forms(edit rng, original, language) }
}

test "the nodes refuse, ship and list what the model does" (seed: Int) {
  var rng = random.new(seed), net = Network(names, seed)
  var model = Model { known: List.filled(3, Set<Int>()) }
  net.conditions.batch = 2
  for _ in 0..200 {
    node = rng.below(3)
    if rng.below(10) == 0 {
      peer = rng.below(3)
      net.sync(node, peer)
      model.sync(node, peer)
    } else if rng.below(20) == 0 {
      net.crash(node)
      net.restart(node)
    } else {
      wish = model.random_wish(edit rng, node)
      if model.ask(node, wish) {
        _ = net.perform(node, wish.request())
      } else {
        expect net.perform(node, wish.request()) fails Refusal(_)
      }
    }

    expect_agreement(model, net, node)
  }

  net.conditions = Conditions { loss: 40, duplicates: 20, delay: 5, crashes: 20, batch: 7 }
  net.settle()
  for (a, b) in [(0, 1), (1, 2), (0, 1)] { model.sync(a, b) }
  for node in 0..3 { expect_agreement(model, net, node) }
}
