// Compares the nodes with a plain model, in which every edit remembers all the edits that its
// author had seen, and merging is a union of sets. The model calls none of the program's code.
import random
import ./catalog { catalog }
import ./edits { Refusal, Request }
import ./history { current_source }
import ./network { Conditions, Network }
import ./samples { german }
import ./shipping { open_wordings }

const names: List<Text> = ["ann", "bo", "cy"]
const keys: List<Text> = ["a", "b"]

// Each text is a source or a translation. The last two have a placeholder.
const texts: List<Text> = ["x", "y", `x {n}`, `y {n}`]

type Verb = add | reword | rename | remove | translate | approve

// `string` is the position of the event that added it. `number` and `source` are its version.
data Event {
  verb: Verb,
  order: (Int, Int),
  seen: Set<Int>,
  string: Int,
  key: Text = "",
  number: Int = 0,
  source: Text = "",
  text: Text = "",
}

data Model { events: List<Event> = [], known: List<Set<Int>> }

fn Model.about(self, node: Int, string: Int, verbs: [Verb]) -> List<Int> {
  @known[node].keys()
    .filter(i => @events[i].string == string and verbs.has(@events[i].verb))
    .sorted_by(i => @events[i].order)
}

fn Model.last(self, node: Int, string: Int, verbs: [Verb]) -> Event {
  @events[@about(node, string, verbs).last() else panic("it was added")]
}

fn Model.holder(self, node: Int, key: Str) -> Int? {
  @known[node].keys()
    .filter(i => @events[i].verb == :add and @about(node, i, [:remove]).is_empty())
    .filter(i => @last(node, i, [:add, :rename]).key == key)
    .max_by(i => @last(node, i, [:add, :rename]).order)
}

fn Model.answers(self, node: Int, string: Int, verbs: [Verb]) -> List<Int> {
  current = @last(node, string, [:add, :reword])
  @about(node, string, verbs)
    .filter(i => @events[i].number == current.number and @events[i].source == current.source)
}

fn Model.unseen_by_each_other(self, among: [Int]) -> List<Int> {
  among.filter(i => not among.any(other => @events[other].seen.has(i)))
}

// Returns false if the edit is refused.
fn Model.ask(edit self, node: Int, verb: Verb, key: Str, new_key: Str, text: Str) -> Bool {
  order = (1 + (@known[node].map(i => @events[i].order.0).max() else 0), node)
  holder = @holder(node, key)
  if (verb == :add) != (holder is none) { return false }

  string = holder else @events.size
  var event = Event { verb, order, seen: @known[node], string }
  match verb {
    :add => event = Event { ..event, key, number: 1, source: text }
    :reword => {
      versions = @about(node, string, [:add, :reword])
      same = @unseen_by_each_other(versions).last_where(i => @events[i].source == text)
      highest = versions.map(i => @events[i].number).max() else panic("it was added")
      event.number = if same is some(i) { @events[i].number } else { highest + 1 }
      event.source = text
    }
    :rename => {
      if new_key != key and @holder(node, new_key) is not none { return false }
      event.key = new_key
    }
    :remove => {}
    :translate | :approve => {
      current = @last(node, string, [:add, :reword])
      if current.source.contains(`{n}`) != text.contains(`{n}`) { return false }
      is_written = @answers(node, string, [:translate]).any(i => @events[i].text == text)
      if verb == :approve and not is_written { return false }
      event = Event { ..event, number: current.number, source: current.source, text }
    }
  }

  @known[node].add(@events.size)
  @events.push(event)
  true
}

fn Model.sync(edit self, a: Int, b: Int) {
  both = @known[a].union(@known[b])
  @known[a] = both
  @known[b] = both
}

fn expect_agreement(model: Model, net: Network, node: Int) {
  project = net.node(node).replica.project
  var shipping = List<(Text, Text)>()
  for key in keys {
    expect (model.holder(node, key) is none) == (project.holder(key) is none)
    string = model.holder(node, key) else continue
    if model.answers(node, string, [:approve]).last() is some(i) {
      shipping.push((key, model.events[i].text))
    }

    facts = project.history(project.holder(key) else panic("it has a holder"))
    source = current_source(facts) else panic("it has a source")
    expect source.forms[0] == model.last(node, string, [:add, :reword]).source
    open = model.unseen_by_each_other(model.answers(node, string, [:translate, :approve]))
    expect Set.of(open_wordings(facts, source, german).map(each => copy each.forms[0]))
      == Set.of(open.map(i => copy model.events[i].text))
  }

  expect catalog(project, german).map(entry => (copy entry.key, copy entry.wording.forms[0]))
    == shipping
}

fn request_for(verb: Verb, key: Str, new_key: Str, text: Str) -> Request {
  match verb {
    :add => :add(key, [text])
    :reword => :change(key, :reword([text]))
    :rename => :change(key, :rename(new_key))
    :remove => :change(key, :remove)
    :translate => :change(key, :translate(german, [text]))
    :approve => :change(key, :approve(german, [text]))
  }
}

// The steps are weighted, so that strings live long enough to be translated and approved.
test "the nodes refuse, ship and list what the model does" (seed: Int) {
  var rng = random.new(seed), net = Network(names, seed)
  var model = Model { known: List.filled(3, Set<Int>()) }
  net.conditions.batch = 2
  for _ in 0..150 {
    node = rng.below(3)
    if rng.below(10) == 0 {
      peer = rng.below(3)
      net.sync(node, peer)
      model.sync(node, peer)
    } else if rng.below(20) == 0 {
      net.crash(node)
      net.restart(node)
    } else {
      verb = Verb.all[rng.weighted([4.0, 2.0, 2.0, 0.5, 12.0, 12.0]) else panic("it has weights")]
      (key, new_key, text) = (keys[rng.below(2)], keys[rng.below(2)], texts[rng.below(4)])
      request = request_for(verb, key, new_key, text)
      if model.ask(node, verb, key, new_key, text) {
        _ = net.perform(node, request)
      } else {
        expect net.perform(node, request) fails Refusal(_)
      }
    }

    expect_agreement(model, net, node)
  }

  net.conditions = Conditions { loss: 40, duplicates: 20, delay: 5, crashes: 20, batch: 7 }
  net.settle()
  for (a, b) in [(0, 1), (1, 2), (0, 1)] { model.sync(a, b) }
  for node in 0..3 { expect_agreement(model, net, node) }
}
